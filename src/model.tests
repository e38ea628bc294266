// A slow, plain model of the game, written from README.md and NOTES.md. It shares the server's
// records and none of its logic, so that one slip can't be in both.
import ./bases { Base }
import ./changes {
  Affected, BaseMove, Change, CharacterRename, ClanRename, Dismantling, RespawnMove, StoredItem,
}
import ./characters { Character }
import ./clans { Clan }
import ./grid { Cell, MapSize }
import ./items { Item }
import ./small_maps { Claimant, settled_plots }
import ./worlds { World }

// Each map is by id, and in order of id.
pub data Model {
  worlds: Map<Int, World> = Map(),
  clans: Map<Int, Clan> = Map(),
  characters: Map<Int, Character> = Map(),
  bases: Map<Int, Base> = Map(),
  base_of_chest: Map<Int, Int> = Map(),
  base_of_bed: Map<Int, Int> = Map(),
  items: Map<Int, Item> = Map(),
}

// Every bed is where scenes.add_bed puts it.
pub fn Model.respawn_point(self, character_id: Int) -> Cell? {
  plot = @bases[@base_of_bed[try @characters[character_id].bed_id]].plot
  Cell { x: plot.x + 1, y: plot.y + 2 }
}

pub fn Model.in_play(self, account_id: Int, world_id: Int) -> List<Character> {
  @characters.values().filter(
    each => each.account_id == account_id and each.world_id == world_id and not each.is_shelved
  )
}

pub fn Model.shelve(edit self, id: Int) {
  @characters[id] = Character { ..@characters[id], is_shelved: true, bed_id: none }
  @store(@characters[id].world_id, item => item.character_id == id)
}

pub fn Model.remove_bed(edit self, id: Int) {
  @base_of_bed.retain((bed, _) => bed != id)
  for _, edit character in @characters {
    if character.bed_id == id { character.bed_id = none }
  }
}

fn Model.store(edit self, world_id: Int, is_chosen: fn(Item) -> Bool) {
  for _, edit item in @items {
    if is_chosen(item) {
      item = Item { ..item, chest_id: none, character_id: none, storage_world_id: world_id }
    }
  }
}

// ## Mergers

// The greatest wins: the most recently active, then the resident, and then the first to be added.
type Strength = (Int, Bool, Int)

fn Model.character_strength(self, id: Int, target: Int) -> Strength {
  (@characters[id].last_active_at.micros(), @characters[id].world_id == target, -id)
}

// `id` is the clan's own, or that of one of its bases.
fn Model.clan_strength(self, clan_id: Int, id: Int, target: Int) -> Strength {
  members = @characters.values().filter(each => each.clan_id == clan_id)
  latest = members.map(each => each.last_active_at.micros()).max() else -1
  (latest, @clans[clan_id].world_id == target, -id)
}

pub fn Model.merged(self, source: Int, target: Int) -> Model {
  var after = copy self
  after.move_everything(source, target)

  characters = after.characters.values()
    .filter(each => each.world_id == target)
    .sorted_by(each => @character_strength(each.id, target))
    .reversed()
  clans = after.clans.values()
    .filter(each => each.world_id == target)
    .sorted_by(each => @clan_strength(each.id, each.id, target))
    .reversed()
  bases = after.bases.values()
    .filter(each => each.world_id == target)
    .sorted_by(each => @clan_strength(each.clan_id, each.id, target))
    .reversed()

  for id, name in settled_names(Map.of(characters, each => (each.id, each.name))) {
    after.characters[id].name = name
  }

  for id, name in settled_names(Map.of(clans, each => (each.id, each.name))) {
    after.clans[id].name = name
  }

  playing = characters.filter(each => not each.is_shelved)
  for at, character in playing {
    ahead = playing[..at].count(other => other.account_id == character.account_id)
    if ahead >= @worlds[target].character_limit { after.shelve(character.id) }
  }

  after.settle_ground(@worlds[target], bases)
  after
}

fn Model.move_everything(edit self, source: Int, target: Int) {
  @worlds[source].merged_into = target
  for _, edit clan in @clans {
    if clan.world_id == source { clan.world_id = target }
  }

  for _, edit base in @bases {
    if base.world_id == source { base.world_id = target }
  }

  for _, edit character in @characters {
    if character.world_id == source { character.world_id = target }
  }

  @store(target, item => item.storage_world_id == source)
}

// The names are ASCII, and their holders come strongest first.
fn settled_names(wanted: Map<Int, Text>) -> Map<Int, Text> {
  var given = Map<Int, Text>()
  for id, wish in wanted {
    var name = wish
    if has_name(given, wish) {
      while has_name(given, name) or has_name(wanted, name) { name += "#{id}" }
    }

    given[id] = name
  }

  given
}

fn has_name(names: Map<Int, Text>, name: Str) -> Bool {
  names.any((_, other) => other.equals_no_case_ascii(name))
}

fn Model.settle_ground(edit self, world: World, strongest_first: [Base]) {
  claimants = strongest_first.map(base => Claimant {
    home: base.plot,
    activity: @clan_strength(base.clan_id, base.id, world.id).0,
  })

  for at, plot in settled_plots(MapSize { width: world.width, height: world.height }, claimants) {
    base = strongest_first[at]
    if plot is some(settled) { @bases[base.id].plot = settled } else { @dismantle(base) }
  }
}

// A base that's removed goes in the same way.
pub fn Model.dismantle(edit self, base: Base) {
  for chest in @base_of_chest.keys().filter(id => @base_of_chest[id] == base.id) {
    @store(base.world_id, item => item.chest_id == chest)
  }

  for bed in @base_of_bed.keys().filter(id => @base_of_bed[id] == base.id) { @remove_bed(bed) }

  @base_of_chest.retain((_, id) => id != base.id)
  @bases.retain((id, _) => id != base.id)
}

// ## Binding mergers

pub data Pending {
  merger_id: Int,
  source: Int,
  target: Int,
  is_announced: Bool = false,
  decisions: List<Change>,
}

pub fn Pending.involves(self, world_id: Int) -> Bool { world_id == @source or world_id == @target }

// Where a change comes in a merger's list, if it's a decision.
pub fn place_among_decisions(change: Change) -> (Int, Int)? {
  match change {
    :character_renamed(rename) => (0, rename.character_id)
    :character_shelved(who) => (1, who.character_id)
    :clan_renamed(rename) => (2, rename.clan_id)
    :base_moved(move) => (3, move.base_id)
    :base_dismantled(dismantling) => (4, dismantling.base_id)
    else => none
  }
}

pub fn Pending.listed(self) -> List<Change> {
  @decisions.sorted_by(change => place_among_decisions(change) else panic("it's a decision"))
}

// The game as it would be if the merger were applied now.
pub fn Model.afterward(self, pending: Pending) -> Model {
  var after = copy self
  after.move_everything(pending.source, pending.target)
  for decision in pending.decisions {
    match decision {
      :character_renamed(rename) => after.characters[rename.character_id].name = rename.to
      :character_shelved(who) => after.shelve(who.character_id)
      :clan_renamed(rename) => after.clans[rename.clan_id].name = rename.to
      :base_moved(move) => after.bases[move.base_id].plot = move.to
      :base_dismantled(dismantling) => after.dismantle(copy after.bases[dismantling.base_id])
      else => panic("that isn't a decision")
    }
  }

  after.worlds[pending.source].merging_into = none
  after
}

pub fn Model.concerns(self, account_id: Int, decision: Change) -> Bool {
  @characters.values().any(
    each => each.account_id == account_id and match decision {
      :character_renamed(rename) => each.id == rename.character_id
      :character_shelved(who) => each.id == who.character_id
      :clan_renamed(rename) => each.clan_id == rename.clan_id
      :base_moved(move) => each.clan_id == @bases[move.base_id].clan_id
      :base_dismantled(dismantling) => each.clan_id == @bases[dismantling.base_id].clan_id
      else => false
    }
  )
}

// ## What a merger has to report

// A change, and the accounts that have to be told of it.
pub data Report { change: Change, account_ids: List<Int> }

// Lists every difference that a merger made, by comparing the game before and after it.
pub fn differences(before: Model, after: Model) -> List<Report> {
  var reports = List<Report>()
  for id, character in before.characters {
    for change in character_changes(before, after, id) {
      reports.push(Report { change, account_ids: [character.account_id] })
    }
  }

  for id, _ in before.clans {
    members = before.characters.values().filter(each => each.clan_id == id)
    for change in clan_changes(before, after, id) {
      reports.push(Report { change, account_ids: members.map(each => each.account_id) })
    }
  }

  for item_id, item in before.items {
    Item { account_id, kind, quantity, .. } = item
    if item.storage_world_id is none and after.items[item_id].storage_world_id is not none {
      change = Change.item_stored(StoredItem { account_id, item_id, kind, quantity })
      reports.push(Report { change, account_ids: [account_id] })
    }
  }

  reports
}

// Returns the clan that owns the base, if the change says where one went.
pub fn Model.clan_located_by(self, change: Change) -> Int? {
  match change {
    :base_moved(move) => @bases[move.base_id].clan_id
    :respawn_moved(move) => @bases[@base_of_bed[try @characters[move.character_id].bed_id]].clan_id
    else => none
  }
}

fn character_changes(before: Model, after: Model, character_id: Int) -> List<Change> {
  (was, now) = (before.characters[character_id], after.characters[character_id])
  account_id = was.account_id
  who = Affected { account_id, character_id }
  var made = List<Change>()
  if was.world_id != now.world_id { made.push(:character_transferred(who)) }
  if was.is_shelved != now.is_shelved { made.push(:character_shelved(who)) }
  if was.bed_id != now.bed_id { made.push(:respawn_cleared(who)) }
  if was.name != now.name {
    rename = CharacterRename { account_id, character_id, from: was.name, to: now.name }
    made.push(:character_renamed(rename))
  }

  points = (before.respawn_point(character_id), after.respawn_point(character_id))
  if points is (some(from), some(to)) and from != to {
    made.push(:respawn_moved(RespawnMove { account_id, character_id, from, to }))
  }

  made
}

fn clan_changes(before: Model, after: Model, clan_id: Int) -> List<Change> {
  (was, now) = (before.clans[clan_id], after.clans[clan_id])
  var made = List<Change>()
  if was.name != now.name {
    made.push(:clan_renamed(ClanRename { clan_id, from: was.name, to: now.name }))
  }

  for base in before.bases.values().filter(each => each.clan_id == clan_id) {
    (base_id, from) = (base.id, base.plot)
    match after.bases.get(base_id)?.plot {
      none => made.push(:base_dismantled(Dismantling { clan_id, base_id, from }))
      some(to) => if to != from {
        made.push(:base_moved(BaseMove { clan_id, base_id, from, to }))
      }
    }
  }

  made
}
