// Players alter what an announced merger will do to their own characters. A choice replaces one
// decision with another of its kind, and changes neither world.
import error
import json { Json }
import unicode
import server/db { Tx }
import server/http { SignedIn }
import ./access { Belongings }
import ./api { Name }
import ./changes { Affected, CharacterRename }
import ./characters { Character }
import ./reserving
import ./saved_decisions { Decision, Kind }
import ./turns
import ./worlds

pub fn add_routes(edit router: http.Router<Text>) {
  turns.add_write(edit router, "PUT /characters/:id/new_name", choose_name)
  turns.add_write(edit router, "POST /characters/:id/keep", keep_character)
}

// An invisible character would let a player pose as another, or show no name at all.
type ChosenName = Name
  where not it.char_list().any(unicode.is_default_ignorable), "can't have an invisible character"

data NewName is Json { name: ChosenName }

fn choose_name(player: SignedIn<Text>, edit tx: Tx, id: Int, chosen: NewName) {
  _ = error.found(tx.find<Character>(access.own_characters(player), id))
  own = access.unless_paused(player, edit tx, [id])
  decision = find(own, edit tx, :character_renamed, id) else fail no_choice()
  :character_renamed(rename) = decision.change.value else panic("a decision's kind is its change's")

  next =
    Decision(decision.merger_id, :character_renamed(CharacterRename { ..rename, to: chosen.name }))
  if next.name_key != decision.name_key {
    reserving.check_name(edit tx, decision.merger_id, :character, chosen.name)
  }

  supersede(own, edit tx, decision, next)
}

data Exchange is Json { in_place_of: Int }

fn keep_character(player: SignedIn<Text>, edit tx: Tx, id: Int, exchange: Exchange) {
  _ = error.found(tx.find<Character>(access.own_characters(player), id))
  other = error.found(tx.find<Character>(access.own_characters(player), exchange.in_place_of))
  own = access.unless_paused(player, edit tx, [id, other.id])
  decision = find(own, edit tx, :character_shelved, id) else fail no_choice()

  was_to_stay_in_play = not other.is_shelved
    and worlds.find_open(edit tx, other.world_id).pending_merger_id == decision.merger_id
    and find(own, edit tx, :character_shelved, other.id) is none
  if not was_to_stay_in_play { fail no_choice() }

  leaving = Affected { account_id: other.account_id, character_id: other.id }
  supersede(own, edit tx, decision, Decision(decision.merger_id, :character_shelved(leaving)))
}

fn find(own: Belongings, edit tx: Tx, kind: Kind, character_id: Int) -> Decision? {
  tx.one<Decision>(
    "select * from {own.decisions} where kind = {kind} and subject_id = {character_id}"
  )
}

fn supersede(own: Belongings, edit tx: Tx, decision: Decision, next: Decision) {
  tx.must_change("""
    update {own.decisions}
    set subject_id = {next.subject_id}, change = {next.change}, name_key = {next.name_key}
    where merger_id = {decision.merger_id} and kind = {decision.kind}
      and subject_id = {decision.subject_id}
    """)
}

fn no_choice() -> error.Error {
  error.conflict("No announced merger offers that choice.", code: "no_choice")
}
