// What a merger does, as its preview shows it to an operator and its notices do to players.
import json { Json }
import sql { Row }
import ./grid { Cell, Plot }

pub type Change =
  | character_transferred(Affected)
  | character_renamed(CharacterRename)
  | character_shelved(Affected)
  | clan_renamed(ClanRename)
  | base_moved(BaseMove)
  | base_dismantled(Dismantling)
  | respawn_moved(RespawnMove)
  | respawn_cleared(Affected)
  | item_stored(StoredItem)

pub Change is Json { tag = :member("type") }

pub data Affected { account_id: Int, character_id: Int }
pub data CharacterRename { account_id: Int, character_id: Int, from: Text, to: Text }
pub data ClanRename { clan_id: Int, from: Text, to: Text }
pub data BaseMove { clan_id: Int, base_id: Int, from: Plot, to: Plot }
pub data Dismantling { clan_id: Int, base_id: Int, from: Plot }
pub data RespawnMove { account_id: Int, character_id: Int, from: Cell, to: Cell }
pub data StoredItem is Row { account_id: Int, item_id: Int, kind: Text, quantity: Int }

pub type Audience = account(Int) | clan(Int)

pub fn Change.audience(self) -> Audience {
  match self {
    :character_transferred(who) | :character_shelved(who) | :respawn_cleared(who) =>
      :account(who.account_id)
    :character_renamed(rename) => :account(rename.account_id)
    :respawn_moved(move) => :account(move.account_id)
    :item_stored(item) => :account(item.account_id)
    :clan_renamed(rename) => :clan(rename.clan_id)
    :base_moved(move) => :clan(move.clan_id)
    :base_dismantled(dismantling) => :clan(dismantling.clan_id)
  }
}

// Each list is in order of id, so two plans that decide the same things are equal.
pub data Plan {
  transferred: List<Affected> = [],
  renamed_characters: List<CharacterRename>,
  shelved: List<Affected>,
  renamed_clans: List<ClanRename>,
  moved_bases: List<BaseMove>,
  dismantled_bases: List<Dismantling>,
  moved_respawns: List<RespawnMove> = [],
  cleared_respawns: List<Affected> = [],
  stored_items: List<StoredItem> = [],
}

pub spec fn Plan.decides(self, change: Change) -> Bool {
  match change {
    :character_renamed(rename) => @renamed_characters.has(rename)
    :character_shelved(who) => @shelved.has(who)
    :clan_renamed(rename) => @renamed_clans.has(rename)
    :base_moved(move) => @moved_bases.has(move)
    :base_dismantled(dismantling) => @dismantled_bases.has(dismantling)
    else => false
  }
}

spec fn Change.is_decision(self) -> Bool {
  self is :character_renamed(_)
    | :character_shelved(_)
    | :clan_renamed(_)
    | :base_moved(_)
    | :base_dismantled(_)
}

// It has every decision in the list, and no other.
pub spec fn Plan.decides_just(self, listed: [Change]) -> Bool {
  every change: Change {
    @decides(change) == (change.is_decision() and listed.has(change))
  }
}

// The plan's other changes follow from these, and from what's in the worlds.
pub fn Plan.decisions(self) -> List<Change> {
  claim every change: Change { result.has(change) == @decides(change) }

  @renamed_characters.map(each => Change.character_renamed(each))
    + @shelved.map(each => Change.character_shelved(each))
    + @renamed_clans.map(each => Change.clan_renamed(each))
    + @moved_bases.map(each => Change.base_moved(each))
    + @dismantled_bases.map(each => Change.base_dismantled(each))
}

// Returns a plan that has just the decisions among these changes.
pub fn Plan.of_decisions(listed: [Change]) -> Plan {
  claim result.decides_just(listed)

  Plan {
    renamed_characters: listed.filter_map(change => if change is :character_renamed(each) {
      each
    } else {
      none
    }),
    shelved: listed.filter_map(change => if change is :character_shelved(each) {
      each
    } else {
      none
    }),
    renamed_clans: listed.filter_map(change => if change is :clan_renamed(each) {
      each
    } else {
      none
    }),
    moved_bases: listed.filter_map(change => if change is :base_moved(each) { each } else { none }),
    dismantled_bases: listed.filter_map(change => if change is :base_dismantled(each) {
      each
    } else {
      none
    }),
  }
}

pub fn Plan.changes(self) -> List<Change> {
  @transferred.map(each => Change.character_transferred(each))
    + @decisions()
    + @moved_respawns.map(each => Change.respawn_moved(each))
    + @cleared_respawns.map(each => Change.respawn_cleared(each))
    + @stored_items.map(each => Change.item_stored(each))
}
