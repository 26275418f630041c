const duel = """
  \{
    "creatures": [
      \{"name": "Ann", "team": "heroes", "health": 9, "speed": 100, "abilities": ["Slash"]},
      \{"name": "Imp", "team": "monsters", "health": 4, "speed": 80}
    ],
    "abilities": [\{"name": "Slash", "steps": [\{"effect": \{"kind": "damage", "plus": 3}}]}]
  }
  """

const slash = `{"actor": "Ann", "ability": "Slash", "target": "Imp"}`

test "a turn is reported as JSON" {
  var contest = Contest(duel)
  turn = json.parse(contest.play(slash))
  expect turn.at("number").int() == 1 and turn.at("time").int() == 1_000_000
  expect turn.at("events").item(2).json()
    == `{"kind":"hurt","cause":1,"creature":"Imp",`
      + `"text":"Imp loses 3 health, and has 1.","amount":3,"left":1}`
}

test "the status says who's next, and then who has won" {
  var contest = Contest(duel)
  _ = contest.play(slash)
  expect contest.status().starts_with(`{"turns_played":1,"next":"Imp","creatures":`)
  _ = contest.play(`{"actor": "Imp"}`)
  _ = contest.play(slash)
  expect contest.status().starts_with(`{"turns_played":3,"winner":"heroes","creatures":`)
}

test "a refusal has a reason and a message" {
  var contest = Contest(duel)
  expect contest.play(`{"actor": "Imp"}`) fails Problem {
    reason: "not_your_turn",
    message: "it isn't that creature's turn",
  }

  expect contest.play(each("", "[]", `{"actor": "Ann", "abilty": "Slash"}`)) fails Problem {
    reason: "invalid_request",
    ..,
  }
}

test "a setup with a bad number, name or field is refused" {
  (good, bad) = each(
    (`"speed": 80`, `"speed": 0`),
    (`"speed": 80`, `"speed": 10001`),
    (`"health": 4`, `"health": 0`),
    (`"plus": 3`, `"plus": -3`),
    (`"plus": 3`, `"count": 3`),
    (`"plus": 3`, `"pluss": 3`),
    (`"Imp"`, `""`),
    (`["Slash"]`, `["Slice"]`),
    (`"steps"`, `"aim": "nobody", "steps"`),
  )
  expect Contest(duel.replace(good, bad)) fails Problem { reason: "invalid_setup", .. }
}

test "a sword whose dice have sides and no count is refused, and the message names its step" {
  expect Contest(duel.replace(`"plus": 3`, `"sides": 6`)) fails Problem {
    reason: "invalid_setup",
    message: `"abilities[0].steps[0].effect": dice need a count`,
  }
}

test "any step's dice are accepted just if they have both a count and sides, or neither" {
  (list, trigger) = each(("abilities", ""), ("reactions", `"trigger": "hurt",`))
  kind = each("damage", "heal", "restore_mana")
  count = each("", `, "count": 0`, `, "count": 1`)
  sides = each("", `, "sides": 0`, `, "sides": 6`)
  plus = each("", `, "plus": 2`)
  setup = """
    \{
      "creatures": [
        \{"name": "Ann", "team": "heroes", "health": 9, "speed": 100},
        \{"name": "Imp", "team": "monsters", "health": 4, "speed": 80}
      ],
      "{list}": [
        \{"name": "Roll", {trigger} "steps": [\{"effect": \{"kind": "{kind}"{count}{sides}{plus}}}]}
      ]
    }
    """
  has_count = count.ends_with("1")
  if has_count == sides.ends_with("6") {
    expect Contest(setup) succeeds
  } else {
    missing = if has_count { "sides" } else { "a count" }
    message = "\"{list}[0].steps[0].effect\": dice need {missing}"
    problem = Problem { reason: "invalid_setup", message }
    expect Contest(setup) fails problem
  }
}

// Returns why a setup is invalid. It's a sound one, but for the fields that are added to its parts.
fn complaint(
  kinds: Str = `"fire"`,
  creature: Str = "",
  charm: Str = "",
  ability_steps: Str = "",
  reaction_steps: Str = "",
) -> Text? {
  setup = """
    \{
      "damage_kinds": [{kinds}],
      "creatures": [
        \{"name": "Ann", "team": "heroes", "health": 9, "speed": 100},
        \{{creature} "name": "Imp", "team": "monsters", "health": 4, "speed": 80}
      ],
      "charms": [\{{charm} "name": "Oil", "turns": 1}],
      "abilities": [\{"name": "Try", "steps": [{ability_steps}]}],
      "reactions": [\{"name": "Flinch", "trigger": "hurt", "steps": [{reaction_steps}]}]
    }
    """
  _ = Contest(setup) catch problem {
    expect problem.reason == "invalid_setup"
    return problem.message
  }

  none
}

const burn = `{"effect": {"kind": "damage"}, "damage_kind": "fire"}`

test "kinds' names follow the rules for other names" {
  expect complaint(ability_steps: burn, reaction_steps: burn) is none
  expect complaint(kinds: `"fire", "fire"`) == "more than one kind of damage is named fire"
  expect complaint(kinds: `"fire", ""`) == `"damage_kinds[1]": can't be empty`
  expect complaint(kinds: `"Fire"`, ability_steps: burn) == "no kind of damage is named fire"
  expect complaint(kinds: "", reaction_steps: burn) == "no kind of damage is named fire"
}

test "a kind on a step that isn't damage is refused, and the message says where" {
  effect = each(
    `"heal"`,
    `"restore_mana"`,
    `"apply", "charm": "Oil"`,
    `"dispel", "charm": "Oil"`,
    `"interrupt"`,
  )
  steps = burn + ", " + burn.replace(`"damage"`, effect)
  why = "has a kind of damage, but isn't damage"
  expect complaint(ability_steps: steps) == `"abilities[0].steps[1]": ` + why
  expect complaint(reaction_steps: steps) == `"reactions[0].steps[1]": ` + why
}

test "a modifier needs a percentage from -100 to 1,000, and a kind that's listed" {
  side = each("damage_dealt", "damage_taken")
  sound = "\"{side}\": " + `[{"percent": -100}, {"percent": 1000, "damage_kind": "fire"}],`
  expect complaint(creature: sound, charm: sound) is none
  expect complaint(kinds: "", creature: sound) == "no kind of damage is named fire"
  expect complaint(kinds: "", charm: sound) == "no kind of damage is named fire"

  unsound = sound.replace("1000", each("-101", "1001"))
  why = "{side}[1].percent\": must be -100 to 1000"
  expect complaint(creature: unsound) == "\"creatures[1].{why}"
  expect complaint(charm: unsound) == "\"charms[0].{why}"
}

test "an immunity names a kind that's listed or a charm that's defined, once" {
  (field, noun, known, unknown) = each(
    ("immune_to_kinds", "kind of damage", "fire", "Oil"),
    ("immune_to_charms", "charm", "Oil", "fire"),
  )
  cases: List<(List<Text>, Text?)> = [
    ([known], none),
    ([unknown], "no {noun} is named {unknown}"),
    ([known, known], "the {noun} {known} is in one list twice"),
  ]

  for (names, why) in cases {
    fields = "\"{field}\": {json.encode(names)},"
    expect complaint(creature: fields) == why and complaint(charm: fields) == why
  }
}

test "a rider that comes first is refused, and the message says where" {
  rider = `{"effect": {"kind": "interrupt"}, "is_rider": true}`
  expect complaint(ability_steps: "{burn}, {rider}", reaction_steps: "{burn}, {rider}") is none
  steps: Text = each(rider, "{rider}, {burn}")
  expect complaint(ability_steps: steps) == `"abilities[0]": can't begin with a rider`
  expect complaint(reaction_steps: steps) == `"reactions[0]": can't begin with a rider`
}

test "a threshold needs a shield and a number from 0 to 1,000,000,000, and the message says where" {
  expect complaint(charm: `"shield": 4, "threshold": 1000000000,`) is none
  expect complaint(charm: `"threshold": 0,`) is none
  expect complaint(charm: `"threshold": 5,`) == `"charms[0]": has a threshold, but no shield`
  expect complaint(charm: "\"shield\": 4, \"threshold\": {each(-1, 1_000_000_001)},")
    == `"charms[0].threshold": must be 0 to 1000000000`
}
