// Play that comes at the same moment as other play, or as the making or the applying of a binding
// merger.
import keys { KeyChecks }
import server/scenarios
import ./pending_merger { add_pending_merger, add_pending_merger_after }
import ./scenes {
  add_character, add_merger, add_player, add_world, admin, announce, changes_of, column,
  conflict_code, created_id, everything, kinds_told, plot_of, post_apply, post_base, post_binding,
  post_cancel, post_character, post_clan, post_item, post_keep, put_new_name, race, race_for_one,
  square, test_keys, with_server,
}

with scenarios
with Keys, KeyChecks = test_keys()

fn expect_kept_its_word(merger: Int) {
  listed = changes_of(merger)
  expect post_apply(merger).status() == 200
  expect changes_of(merger).filter(
    change => change is :character_renamed(_)
      | :character_shelved(_)
      | :clan_renamed(_)
      | :base_moved(_)
      | :base_dismantled(_)
  ) == listed
}

// What only one of two callers can have, though they ask in different worlds or by different
// routes.
type Reservable =
  | ground
  | clan_name
  | character_name
  | last_place
  | name_chosen_and_added
  | name_chosen_twice
  | stand_in

table refusal_for(reservable: Reservable) -> Str {
  :ground     => "ground_reserved"
  :last_place => "merger_pending"
  :stand_in   => "no_choice"
  else        => "name_taken"
}

test "only one of two rivals gets what the merger has room for, and the other is told why" {
  set_time_limit(5m)
  (reservable, head_start, restarts) = (each(Reservable.all), 3ms * each(-2..3), each(false, true))
  with_server(() => {
    // Di's elm and Fir are both to be shelved for Pine, and elm is to be renamed too.
    di = add_player("di")
    var elm = 0, fir = 0, pine = 0
    game = add_pending_merger_after((quiet, busy) => {
      elm = add_character(di, quiet, "elm", day: 1)
      fir = add_character(di, quiet, "Fir", day: 1)
      pine = add_character(di, busy, "Pine", day: 2)
    })

    announce(game.merger)
    eve = add_player("eve")
    refusal = race_for_one(head_start, restarts, caller => {
      is_first = caller == 0
      world = if is_first { game.quiet } else { game.busy }
      match reservable {
        :ground => post_base(if is_first { game.wolves } else { game.bears }, square(8, 0, 2))
        :clan_name => post_clan(world, "Owls")
        :character_name => post_character(if is_first { game.cy } else { eve }, world, "Yew")
        :last_place => post_character(game.cy, world, "Yew {caller}")
        :name_chosen_and_added if not is_first => post_character(game.cy, game.busy, "yew")
        :name_chosen_twice if not is_first => put_new_name(di, elm, "yew")
        :name_chosen_and_added | :name_chosen_twice => put_new_name(game.ann, game.ash, "Yew")
        :stand_in => post_keep(di, if is_first { elm } else { fir }, in_place_of: pine)
      }
    })

    expect conflict_code(refusal) == refusal_for(reservable)
    expect_kept_its_word(game.merger)
  })
}

// Each of these would spoil a merger that didn't know of it.
type Spoiler = builds | adds_clan | takes_name | takes_place | binds_another | applies_another

test "play that races the making of a binding merger is planned for, or else is refused" {
  set_time_limit(5m)
  (spoiler, head_start) = (each(Spoiler.all), 8ms * each(-2..5))
  with_server(() => {
    (game, third) = (add_pending_merger(), add_world())
    expect post_cancel(game.merger).status() == 200
    _ = add_character(game.cy, third, "Ash#{game.ash}")
    ordinary = add_merger(third, game.busy)
    replies = race(head_start, caller => {
      if caller == 0 { return post_binding(game.quiet, game.busy) }
      match spoiler {
        :builds => post_base(game.bears, square(4, 0, 4))
        :adds_clan => post_clan(game.quiet, "bears")
        :takes_name => post_character(game.cy, game.quiet, "elm")
        :takes_place => post_character(game.bob, game.quiet, "Oak")
        :binds_another => post_binding(game.busy, third)
        :applies_another => post_apply(ordinary)
      }
    })

    expect replies[1].status() is 200 | 201 | 409
    if spoiler == :binds_another {
      expect replies.map(reply => reply.status()).sorted() == [201, 409]
      return
    }

    merger = created_id(replies[0])
    expect (replies[1].status() == 409) == (changes_of(merger) == game.first_decisions())
    expect_kept_its_word(merger)
  })
}

type Latecomer = renames | keeps | finds_item | joins | builds | cancels

test "what races the apply is carried out with it, or else is refused" {
  set_time_limit(5m)
  (latecomer, head_start) = (each(Latecomer.all), 12ms * each(-1..7))
  with_server(() => {
    game = add_pending_merger()
    (ann, before) = (game.ann, everything())
    announce(game.merger)
    replies = race(head_start, caller => {
      if caller == 0 { return post_apply(game.merger) }
      match latecomer {
        :renames => put_new_name(ann, game.ash, "Rowan")
        :keeps => post_keep(ann, game.ash, game.elm)
        :finds_item => post_item(game.ash, "bow")
        :joins => post_character(game.cy, game.quiet, "Fir")
        :builds => post_base(game.wolves, square(8, 0, 2))
        :cancels => post_cancel(game.merger)
      }
    })

    expect replies[1].status() is 200 | 201 | 204 | 409
    made_it = if replies[1].status() == 409 { none } else { some(latecomer) }
    if made_it == some(:cancels) {
      expect conflict_code(replies[0]) == "not_pending" and everything() == before
      return
    }

    expect replies[0].status() == 200
    name = if made_it == some(:renames) { "Rowan" } else { "Ash#{game.ash}" }
    expect column(ann.client, "/characters", "name") == "\"{name}\" \"Elm\""
    expect column(ann.client, "/characters", "is_shelved")
      == if made_it == some(:keeps) { "false true" } else { "true false" }
    stored = if made_it == some(:keeps) { 0 } else if made_it == some(:finds_item) { 2 } else { 1 }
    expect ann.client.get("/storage").int_at("items.size") == stored
    expect kinds_told(game.cy) == if made_it == some(:joins) { "character_transferred" } else { "" }
    if latecomer == :builds { expect plot_of(created_id(replies[1])) == square(8, 0, 2) }
  })
}

test "whatever fails, a binding merger is done whole or is still pending" {
  set_time_limit(10m)
  with_server(() => {
    game = add_pending_merger()
    announce(game.merger)
    before = everything()
    reply = simulate(() => post_apply(game.merger))
    if admin().get("/mergers/{game.merger}").json_at("applied_at") == "null" {
      expect reply.end is not :status(200)
      expect everything() == before and changes_of(game.merger) == game.first_decisions()
      expect post_apply(game.merger).status() == 200
    }

    expect changes_of(game.merger)[1..4] == game.first_decisions()
    expect plot_of(game.den) == square(4, 0, 4)
    expect game.ann.client.get("/notices").int_at("items.size") == 6
  })
}
