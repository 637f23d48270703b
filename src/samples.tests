// Drafts that several modules' tests use.
import json
import ./draft { Draft }

// Harbor One. Two branches join at MERGE, which then divides for two runways. From NORTH a jet can
// lose 10,500 feet by RW09, where it would need to lose 11,000.
pub const harbor: Str = """
  \{
    "classes": \{
      "jet": \{"max_descent_ft_per_nm": 300},
      "turboprop": \{"max_descent_ft_per_nm": 400}
    },
    "points": \{
      "NORTH": \{"lowest_ft": 15000, "legs_to": \{"MERGE": \{"distance_nm": 20}}},
      "WEST": \{"lowest_ft": 9000, "highest_ft": 12000, "legs_to": \{"MERGE": \{"distance_nm": 12.5}}},
      "MERGE": \{"legs_to": \{"RW09": \{"distance_nm": 15},
        "RW27": \{"distance_nm": 25, "max_descent_ft_per_nm": \{"turboprop": 350}}}},
      "RW09": \{"lowest_ft": 3000, "highest_ft": 4000},
      "RW27": \{"lowest_ft": 3000, "highest_ft": 4000}
    }
  }
  """

const example: Str = embed "../examples/harbor.json"

test "Harbor One is the draft in examples/harbor.json" {
  expect json.parse(example).at("draft").decode<Draft>() == json.decode<Draft>(harbor)
}

// Harbor with a hard limit on NORTH's floor and on RW09's ceiling, which are the two that clash.
pub fn harbor_within(north: Int?, rw09: Int?) -> Text {
  var text = copy harbor
  if north is some(feet) { text = with_field(text, "NORTH", "hard_lowest_ft", feet) }
  if rw09 is some(feet) { text = with_field(text, "RW09", "hard_highest_ft", feet) }
  text
}

// Adds a field to one of Harbor's points. Only a point's own name begins a line.
pub fn with_field(draft: Str, point: Str, field: Str, feet: Int) -> Text {
  start = "  \"{point}\": \{"
  expect draft.count(start) == 1
  draft.replace(start, "{start}\"{field}\": {feet}, ")
}
