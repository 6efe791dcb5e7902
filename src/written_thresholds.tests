import json
import ./fixtures { old_sample, sample_file }
import ./sample
import ./saved { Saved }

// The path of each number and name that's in `value`, which is itself at `path`.
fn paths_in(value: json.Tree, path: [Text]) -> List<List<Text>> {
  var paths = List<List<Text>>()
  match value {
    :list(items) => for at, item in items { paths.append(paths_in(item, path + ["{at}"])) }
    :object(fields) => for at, name in fields.names {
      paths.append(paths_in(fields.values[at], path + [name]))
    }
    else => paths.push(copy path)
  }

  paths
}

// The sample's file, with one of the values in its thresholds replaced. Also says if that differs.
fn with_value(is_old: Bool, place: Size, new_value: fn(json.Tree) -> json.Tree) -> (Text, Bool) {
  var file = json.parse(if is_old { old_sample } else { sample_file }).tree()
  paths = paths_in(file.get("thresholds") else panic("there are no thresholds"), ["thresholds"])
  differs = file.edit_at(paths[place % paths.size].map(step => step[..]), value => {
    replace(edit value, new_value(value)) != value
  })

  (file.json(), differs else panic("there's no such place"))
}

fn expect_only_out_of_date(is_old: Bool, place: Size, number: Int, name: Str) {
  (contents, differs) = with_value(is_old, place, was => {
    if was is :number(_) { json.from_int(number) } else { json.from_text(name) }
  })

  found = Saved.from_json(contents)
  expect found.plan == sample.starting_plan and found.is_old == is_old
  expect found.is_up_to_date() == not differs
}

test "a wrong whole number or name anywhere in the thresholds only makes them out of date" (
  is_old: Bool,
  place: u16,
  number: Int,
  name: Text,
) {
  expect_only_out_of_date(is_old, place, number, name)
}

// The first meeting's name, and all that its first rung has.
const first_places = 16

test "an extreme number or an odd name in any field of the thresholds only makes them out of date" {
  (number, name) = each(
    (Int.min_value(), ""),
    (-1, "720p"),
    (65537, "low"),
    (Int.max_value(), "a\u{0}\nlong name"),
  )
  expect_only_out_of_date(each(false, true), each(0..first_places), number, name)
}

test "a value of the wrong kind in the thresholds is refused, as is a number beyond the limit" {
  written =
    each("1.5", "true", "[]", "the other kind", "9223372036854775808", "-9223372036854775809")
  (contents, _) = with_value(each(false, true), each(0..first_places), was => {
    other_kind = if was is :number(_) { json.from_text("1") } else { json.from_int(1) }
    json.Tree.read_json(written) else other_kind
  })

  expect Saved.from_json(contents) fails json.Error { .. }
}
