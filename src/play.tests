// Plays at random, on the real server and on the model at once, and compares them. Maps are small
// and there are few names, days and players, so that most mergers have clashes and ties.
import json { Json }
import keys { KeyChecks }
import random
import server/scenarios { Reply, TestClient }
import ./bases { Base }
import ./changes { Affected, Change, CharacterRename }
import ./characters { Character }
import ./clans { Clan }
import ./grid { Cell, Plot }
import ./items { Item }
import ./model { Model, Pending, Report, differences, place_among_decisions }
import ./scenes { Player, admin, test_keys, with_server }
import ./small_maps { cells, fits }
import ./worlds { World }

with scenarios
with Keys, KeyChecks = test_keys()

test "mergers, previews, notices and the play between them agree with a plain model" (seed: u64) {
  set_time_limit(10m)
  with_server(() => {
    var game = Game(seed)
    for _ in 0..3 { game.add_populated_world() }
    game.play(10)
    for _ in 0..2 {
      game.merge_two_worlds()
      game.play(30)
    }
  })
}

test "binding mergers, and the play and choices while they're pending, agree with that model" (
  seed: u64,
  cancels_first: Bool,
) {
  set_time_limit(10m)
  with_server(() => {
    var game = Game(seed)
    for _ in 0..3 { game.add_populated_world() }
    for round in 0..2 {
      game.bind_two_worlds()
      game.play_while_pending(12)
      game.announce()
      for _ in 0..2 { game.play_while_pending(30) }
      if round == 0 and cancels_first { game.cancel() } else { game.apply_pending() }
    }
  })
}

// ## The game

data Notice is Json { merger_id: Int, world_id: Int, change: Change }
data Upcoming is Json { merger_id: Int, change: Change }

// If it says where a clan's base went, it's only shown to that clan.
data Sent { notice: Notice, located_clan: Int? }

type Game {
  rng: random.Rng,
  players: Map<Int, Player>,
  model: Model = Model {},
  notices: Map<Int, List<Sent>> = Map(),
  pending: Pending? = none,
}

const name_pool: List<Text> = ["Ash", "ASH", "Elm", "elm", "Oak", "Fir", "Yew", "ash#2"]

fn Game.new(seed: u64) -> Game {
  players = ["ann", "bob", "cy"].map(name => scenes.add_player(name))
  Game { rng: random.new(seed), players: Map.of(players, player => (player.id, player)) }
}

fn Game.pick<T: Copy + Owned>(edit self, choices: [T]) -> T? {
  if choices.is_empty() { return none }
  choices[@rng.below(choices.size)]
}

fn Game.between(edit self, low: Int, high: Int) -> Int { low + @rng.below(high - low + 1) }

// ## Filling a world
// Each step does nothing if what it drew isn't allowed in that world. If it's only a pending merger
// that rules it out, it's sent, and has to be refused.

fn Game.add_populated_world(edit self) {
  (width, height, character_limit) = (@between(6, 12), @between(4, 8), @between(1, 3))
  id = scenes.add_world(width, height, character_limit)
  world = World {
    id,
    name: "Tundra",
    width,
    height,
    character_limit,
    merged_into: none,
    is_paused: false,
    merging_into: none,
  }

  @model.worlds[id] = world
  for _ in 0..3 { @add_clan(world) }
  for _ in 0..6 { @add_base(world) }
  for _ in 0..8 { @add_character(world) }
}

fn Game.clans_in(self, world_id: Int) -> List<Clan> {
  @model.clans.values().filter(clan => clan.world_id == world_id)
}

// If the world has a merger pending, returns its target, and the game as that will leave it.
fn Game.outlook(self, world_id: Int) -> (World, Model)? {
  pending = try @pending
  if not pending.involves(world_id) { return none }
  (@model.worlds[pending.target], @model.afterward(pending))
}

// Few of the pool's names are free in a merger, so this adds others, and those that it has given.
fn Game.pick_name(edit self) -> Text {
  var names = copy name_pool
  for decision in @pending?.decisions else [] {
    if decision is :character_renamed(rename) {
      names += [rename.to.lower_ascii(), "Box {names.size}"]
    }

    if decision is :clan_renamed(rename) { names += [rename.to.upper_ascii(), "Bay {names.size}"] }
  }

  names[@rng.below(names.size)]
}

fn Game.add_clan(edit self, world: World) {
  name = @pick_name()
  if @clans_in(world.id).any(clan => clan.name.equals_no_case_ascii(name)) { return }
  if @outlook(world.id) is some((target, after))
      and after.clans.any(
        (_, clan) => clan.world_id == target.id and clan.name.equals_no_case_ascii(name)
      ) {
    expect scenes.conflict_code(scenes.post_clan(world.id, name)) == "name_taken"
    return
  }

  id = scenes.add_clan(world.id, name)
  @model.clans[id] = Clan { id, world_id: world.id, name }
}

fn Game.add_base(edit self, world: World) {
  clan = @pick(@clans_in(world.id)) else return
  is_small = @pending is not none  // A merged map seldom has room for one that can hold a bed.
  (width, height) = if is_small {
    (@between(1, 2), @between(1, 2))
  } else {
    (@between(2, 4), @between(3, 4))
  }

  (x, y) = (@between(0, world.width - width), @between(0, world.height - height))
  plot = Plot { x, y, width, height }
  if not has_ground(@model, world, plot) { return }
  if @outlook(world.id) is some((target, after)) and not has_ground(after, target, plot) {
    expect scenes.conflict_code(scenes.post_base(clan.id, plot)) == "ground_reserved"
    return
  }

  id = scenes.add_base(clan.id, plot)
  @model.bases[id] = Base { id, world_id: world.id, clan_id: clan.id, plot }
  for _ in 0..@between(1, 2) { @model.base_of_chest[scenes.add_chest(id)] = id }
  if is_small { return }
  for _ in 0..@between(1, 2) { @model.base_of_bed[scenes.add_bed(id)] = id }
}

fn has_ground(game: Model, world: World, plot: Plot) -> Bool {
  neighbors = game.bases.values().filter(base => base.world_id == world.id)
  fits(world.map(), Set.of(neighbors.flat_map(base => cells(base.plot))), plot)
}

// Returns the ids of the world's characters who have that name.
fn holders_of(game: Model, world: World, name: Str) -> List<Int> {
  game.characters.values()
    .filter(each => each.world_id == world.id and each.name.equals_no_case_ascii(name))
    .map(each => each.id)
}

fn Game.add_character(edit self, world: World) {
  player = @pick(@players.values()) else return
  (name, day) = (@pick_name(), @between(1, 4))
  if not holders_of(@model, world, name).is_empty() { return }
  if @model.in_play(player.id, world.id).size == world.character_limit { return }
  if @outlook(world.id) is some((target, after)) {
    is_taken = not holders_of(after, target, name).is_empty()
    is_full = after.in_play(player.id, target.id).size == target.character_limit
    if is_taken or is_full {
      code = scenes.conflict_code(scenes.post_character(player, world.id, name))
      expect (is_taken and code == "name_taken") or (is_full and code == "merger_pending")
      return
    }
  }

  clan_id = @pick_clan_or_none(world.id)
  character = Character {
    id: scenes.add_character(player, world.id, name, clan_id, day),
    account_id: player.id,
    world_id: world.id,
    clan_id,
    name,
    last_active_at: scenes.february(day),
    is_shelved: false,
    bed_id: none,
  }

  @model.characters[character.id] = character
  @settle_in(character)
}

fn Game.settle_in(edit self, character: Character) {
  @choose_bed(character)
  @add_item(character, none)
  @add_item(character, @pick(@in_clan_of(character, @model.base_of_chest)))
}

fn Game.pick_clan_or_none(edit self, world_id: Int) -> Int? {
  if @rng.below(6) == 0 { none } else { @pick(@clans_in(world_id).map(clan => clan.id)) }
}

// Returns the chests or the beds that the character may use.
fn Game.in_clan_of(self, character: Character, base_of: Map<Int, Int>) -> List<Int> {
  base_of.keys().filter(id => character.clan_id == @model.bases[base_of[id]].clan_id)
}

fn Game.choose_bed(edit self, character: Character) {
  bed = @pick(@in_clan_of(character, @model.base_of_bed)) else return
  scenes.sleep_in(character.id, bed)
  @model.characters[character.id].bed_id = bed
}

fn Game.add_item(edit self, owner: Character, chest_id: Int?) {
  kind = "ore {@model.items.size}"
  id = scenes.add_item(owner.id, kind, chest_id)
  @model.items[id] = Item {
    id,
    account_id: owner.account_id,
    kind,
    quantity: 3,
    chest_id,
    character_id: if chest_id is none { owner.id } else { none },
    storage_world_id: none,
  }
}

// ## Play between mergers

fn Game.play(edit self, turns: Int) {
  for _ in 0..turns {
    character = @pick(@model.characters.values()) else return
    match @rng.below(14) {
      0..=3 => @try_claim(character)
      4..=6 => @try_restore(character)
      7 | 8 => @report_activity(character)
      9 => @change_clan(character)
      10 => @remove_bed()
      11 => @set_paused(character.world_id, not @is_paused(character.world_id))
      12 => @try_remove_base()
      else => if not character.is_shelved { @settle_in(character) }
    }
  }

  @expect_agreement()
}

// Mostly picks a choice that's likely to be accepted, and sometimes any at all.
fn Game.pick_mostly<T: Copy + Owned>(edit self, choices: [T], is_likely: fn(T) -> Bool) -> T? {
  if @rng.below(4) == 0 { @pick(choices) } else { @pick(choices.filter(is_likely)) }
}

fn Game.is_paused(self, world_id: Int?) -> Bool {
  world_id is some(id) and @model.worlds[id].is_paused
}

fn Game.set_paused(edit self, world_id: Int, is_paused: Bool) {
  scenes.set_paused(world_id, is_paused)
  @model.worlds[world_id].is_paused = is_paused
}

fn Game.try_claim(edit self, character: Character) {
  item = @pick_mostly(
    @model.items.values(),
    each => each.account_id == character.account_id and each.storage_world_id is not none,
  ) else return

  reply = scenes.post_claim(@players[character.account_id], item.id, character.id)
  status = reply.status()
  if item.account_id != character.account_id {
    expect status == 404
  } else if @is_paused(item.storage_world_id) or @is_paused(character.world_id) {
    expect scenes.conflict_code(reply) == "world_paused"
  } else if character.is_shelved or item.storage_world_id != character.world_id {
    expect status == 409
  } else {
    expect status == 204
    @model.items[item.id] = Item { ..item, character_id: character.id, storage_world_id: none }
  }
}

fn Game.try_restore(edit self, character: Character) {
  playing = @model.in_play(character.account_id, character.world_id)
  other = if @rng.below(3) == 0 {
    none
  } else {
    @pick_mostly(@model.characters.values(), each => playing.has(each))
  }

  has_room = match other {
    some(leaving) => playing.has(leaving)
    none => playing.size < @model.worlds[character.world_id].character_limit
  }

  reply = scenes.post_restore(@players[character.account_id], character.id, other?.id)
  status = reply.status()
  is_stranger = other is some(leaving) and leaving.account_id != character.account_id
  if @is_paused(character.world_id) or (not is_stranger and @is_paused(other?.world_id)) {
    expect if is_stranger { status == 404 } else { scenes.conflict_code(reply) == "world_paused" }
  } else if character.is_shelved and has_room and @outlook(character.world_id) is not none {
    expect scenes.conflict_code(reply) == "merger_pending"
  } else if character.is_shelved and has_room {
    expect status == 204
    if other is some(leaving) { @model.shelve(leaving.id) }
    @model.characters[character.id].is_shelved = false
  } else {
    expect status == if character.is_shelved and is_stranger { 404 } else { 409 }
  }
}

fn Game.report_activity(edit self, character: Character) {
  at = scenes.february(@between(1, 6))
  expect scenes.put_activity(character.id, "{at}").status() == 204
  if at > character.last_active_at { @model.characters[character.id].last_active_at = at }
}

fn Game.change_clan(edit self, character: Character) {
  clan_id = @pick_clan_or_none(character.world_id)
  expect scenes.put_clan(character.id, clan_id).status() == 204
  if clan_id != character.clan_id {
    @model.characters[character.id] = Character { ..character, clan_id, bed_id: none }
  }
}

fn Game.remove_bed(edit self) {
  bed = @pick(@model.base_of_bed.keys()) else return
  expect admin().delete("/beds/{bed}").status() == 204
  @model.remove_bed(bed)
}

fn Game.try_remove_base(edit self) {
  base = @pick(@model.bases.values()) else return
  reply = scenes.delete_base(base.id)
  if @outlook(base.world_id) is some((_, after)) and after.bases.get(base.id)?.plot != base.plot {
    expect scenes.conflict_code(reply) == "merger_pending"
    return
  }

  expect reply.status() == 204
  @model.dismantle(base)
  for id, _ in @model.bases {
    shown = admin().get("/bases/{id}")
    expect ids_at(shown, "chests")
      == @model.base_of_chest.keys().filter(chest => @model.base_of_chest[chest] == id)
    expect ids_at(shown, "beds")
      == @model.base_of_bed.keys().filter(bed => @model.base_of_bed[bed] == id)
  }
}

fn ids_at(reply: Reply, field: Str) -> List<Int> {
  List.filled_by(reply.int_at("{field}.size"), i => reply.int_at("{field}.{i}.id"))
}

// ## Binding mergers

fn Game.bind_two_worlds(edit self) {
  (source, target) = @pick_two_worlds()
  decisions = differences(@model, @model.merged(source, target))
    .map(report => report.change)
    .filter(change => place_among_decisions(change) is not none)
  @pending = Pending { merger_id: scenes.add_binding(source, target), source, target, decisions }

  // The others' accounts are mostly full.
  newcomer = scenes.add_player("newcomer {@players.size}")
  @players[newcomer.id] = newcomer
  @expect_agreement()
}

fn Game.announce(edit self) {
  edit pending = @pending else panic("a merger is pending")
  scenes.announce(pending.merger_id)
  pending.is_announced = true
  @model.worlds[pending.source].merging_into = pending.target
}

// Players add to the open worlds and make choices, as well as playing as usual.
fn Game.play_while_pending(edit self, turns: Int) {
  for _ in 0..turns {
    world = @pick(@model.worlds.values().filter(each => each.merged_into is none)) else return
    match @rng.below(11) {
      0 => @add_clan(world)
      1 | 2 => @add_base(world)
      3 | 4 => @add_character(world)
      5 | 6 => @try_new_name()
      7 | 8 => @try_keep()
      9 => @try_remove_base()
      else => @set_paused(world.id, false)
    }
  }

  @play(turns / 4)
}

fn Game.try_new_name(edit self) {
  pending = copy @pending else panic("a merger is pending")
  after = @model.afterward(pending)
  is_renamed = Set.of(
    @model.characters.keys().filter(id => after.characters[id].name != @model.characters[id].name)
  )
  character = @pick_mostly(@model.characters.values(), each => is_renamed.has(each.id)) else return
  Character { id, account_id, .. } = character
  name = @pick_name()

  reply = scenes.put_new_name(@players[account_id], id, name)
  if @is_paused(character.world_id) {
    expect scenes.conflict_code(reply) == "world_paused"
  } else if not pending.is_announced or not is_renamed.has(id) {
    expect scenes.conflict_code(reply) == "no_choice"
  } else if holders_of(after, after.worlds[pending.target], name).any(holder => holder != id) {
    expect scenes.conflict_code(reply) == "name_taken"
  } else {
    expect reply.status() == 204
    rename = CharacterRename {
      account_id,
      character_id: id,
      from: character.name,
      to: after.characters[id].name,
    }

    @replace_decision(
      :character_renamed(rename),
      :character_renamed(CharacterRename { ..rename, to: name }),
    )
  }
}

fn Game.try_keep(edit self) {
  pending = copy @pending else panic("a merger is pending")
  after = @model.afterward(pending)
  spared = @pick_mostly(
    @model.characters.values(),
    each => not each.is_shelved and after.characters[each.id].is_shelved,
  ) else return
  account_id = spared.account_id
  staying = after.in_play(account_id, pending.target).map(each => each.id)
  other = @pick_mostly(@model.characters.values(), each => staying.has(each.id)) else return
  shelving = Change.character_shelved(Affected { account_id, character_id: spared.id })

  reply = scenes.post_keep(@players[account_id], spared.id, other.id)
  if other.account_id != account_id {
    expect reply.status() == 404
  } else if @is_paused(spared.world_id) or @is_paused(other.world_id) {
    expect scenes.conflict_code(reply) == "world_paused"
  } else if pending.is_announced and pending.decisions.has(shelving) and staying.has(other.id) {
    expect reply.status() == 204
    @replace_decision(shelving, :character_shelved(Affected { account_id, character_id: other.id }))
  } else {
    expect scenes.conflict_code(reply) == "no_choice"
  }
}

fn Game.replace_decision(edit self, was: Change, now: Change) {
  edit pending = @pending else panic("a merger is pending")
  pending.decisions[pending.decisions.find(was) else panic("it was decided")] = now
}

fn Game.cancel(edit self) {
  pending = @pending.take() else panic("a merger is pending")
  expect scenes.post_cancel(pending.merger_id).status() == 200
  @model.worlds[pending.source].merging_into = none
  @expect_agreement()
}

fn Game.apply_pending(edit self) {
  pending = @pending.take() else panic("a merger is pending")
  @apply(pending.merger_id, pending.target, @model.afterward(pending))
  @expect_agreement()
}

// ## Merging, and comparing

fn Game.pick_two_worlds(edit self) -> (Int, Int) {
  var open = @model.worlds.keys().filter(id => @model.worlds[id].merged_into is none)
  @rng.shuffle(edit open)
  (open[0], open[1])
}

fn Game.merge_two_worlds(edit self) {
  (source, target) = @pick_two_worlds()
  is_routine = @rng.below(2) == 0
  if is_routine {
    for id in [source, target] { @set_paused(id, true) }
  }

  after = @model.merged(source, target)
  merger_id = scenes.add_merger(source, target)
  expect_listed(merger_id, differences(@model, after))
  @expect_agreement()

  // Whatever players try in two paused worlds, the preview stays good.
  if is_routine {
    for character in @model.characters.values()
        .filter(each => [source, target].has(each.world_id)) {
      if character.is_shelved { @try_restore(character) } else { @try_claim(character) }
    }
  }

  @apply(merger_id, target, after)
  if is_routine { @set_paused(target, false) }
  @expect_agreement()
}

fn expect_listed(merger_id: Int, reports: [Report]) {
  listed = list<Change>(admin(), "/mergers/{merger_id}/changes")
  expect in_any_order(listed) == in_any_order(reports.map(report => report.change))
}

fn Game.apply(edit self, merger_id: Int, target: Int, take after: Model) {
  reports = differences(@model, after)
  applied = scenes.post_apply(merger_id)
  expect applied.status() == 200 and applied.int_at("change_count") == reports.size
  expect_listed(merger_id, reports)
  @model = after
  for Report { change, account_ids } in reports {
    notice = Notice { merger_id, world_id: target, change }
    sent = Sent { notice, located_clan: @model.clan_located_by(change) }
    for account_id in Set.of(account_ids) { @notices.get_or_insert(account_id, []).push(sent) }
  }
}

fn Game.expect_agreement(self) {
  expect list<World>(admin(), "/worlds") == @model.worlds.values()
  expect list<Clan>(admin(), "/clans") == @model.clans.values()
  expect list<Character>(admin(), "/characters") == @model.characters.values()
  expect list<Base>(admin(), "/bases") == @model.bases.values()
  expect list<Item>(admin(), "/items") == @model.items.values()
  for _, player in @players { @expect_own_view(player) }
  if @pending is some(pending) {
    expect list<Change>(admin(), "/mergers/{pending.merger_id}/changes") == pending.listed()
  }
}

fn Game.expect_own_view(self, player: Player) {
  own_items = @model.items.values().filter(item => item.account_id == player.id)
  expect list<Item>(player.client, "/storage")
    == own_items.filter(item => item.storage_world_id is not none)

  expect list<Upcoming>(player.client, "/upcoming") == @upcoming_for(player)

  own_characters = @model.characters.values().filter(each => each.account_id == player.id)
  shown = (@notices.get(player.id) else []).filter(sent => {
    sent.located_clan is none or own_characters.any(each => each.clan_id == sent.located_clan)
  })

  expect in_any_order(list<Notice>(player.client, "/notices"))
    == in_any_order(shown.map(sent => sent.notice))
  expect list<Base>(player.client, "/bases") == @model.bases.values()
    .filter(base => own_characters.any(each => each.clan_id == base.clan_id))
  for character in own_characters {
    expect scenes.respawn_point(player, character.id).map(((x, y)) => Cell { x, y })
      == @model.respawn_point(character.id)
  }
}

fn Game.upcoming_for(self, player: Player) -> List<Upcoming> {
  pending = @pending else return []
  pending.listed()
    .filter(change => pending.is_announced and @model.concerns(player.id, change))
    .map(change => Upcoming { merger_id: pending.merger_id, change })
}

fn list<T: Json + Owned>(client: TestClient, path: Str) -> List<T> {
  json.decode<List<T>>(client.get("{path}?limit=1000").json_at("items")) catch _ {
    panic("the reply is a list of such records")
  }
}

fn in_any_order<T: Json>(values: [T]) -> List<Text> {
  values.map(each => json.encode(each)).sorted()
}
