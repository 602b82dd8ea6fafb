import ./samples { invalid_input, ios, link_log }

fn decode(more_fields: Str) -> Profile {
  fields = `"consoles": ["edge"], "prompts": ["{word}#"], "logs": [], "errors": []`
  json.decode_strict<Profile>("\{{fields}{more_fields}}")
}

test "the sample profile tells a log message from an error" {
  expect format.any_fits(ios().logs, link_log) and not format.any_fits(ios().errors, link_log)
  expect format.any_fits(ios().errors, invalid_input)
  expect not format.any_fits(ios().logs, invalid_input)
}

test "a profile with a mistake in it is refused" {
  expect decode("").erase == :backspace
  mistake = each(
    `, "pagers": ["{more}"]`,
    `, "pager": []`,
    `, "erase": "enter"`,
    `, "min_gap_ms": 21`,
    `, "max_gap_ms": 20000`,
    `, "settle_ms": -1`,
    `, "settle_ms": 1000`,
  )
  expect decode(mistake) fails json.Error { .. }
}

test "quoted is empty by default, and takes only printable ASCII" {
  expect decode("").quoted == "" and decode(`, "quoted": " ?~"`).quoted == " ?~"
  other = each(`\t`, `\u0000`, `\u0016`, `\u001f`, `\u007f`, "é")
  expect decode(", \"quoted\": \"?{other}\"") fails json.Error { .. }
}

test "each console needs exactly one profile" {
  expect assign([ios()], ["core"]).keys() == ["core"]
  expect assign([ios()], ["lab"]) fails settings.Invalid { .. }
  expect assign([ios(), decode("")], ["edge"]) fails settings.Invalid { .. }
}
