// Listing a revision's routes with their verdicts.
import ../main { with_server }
import ./helpers { first, listed, set_up }

with main

test "a reviewer lists the impossible routes, and a flyable one has its altitudes" {
  with_server(() => {
    (_, ray, _) = set_up()
    expect ray.get("{first}/routes?verdict=impossible").json_at("items")
      == `[{"route":1,"points":["NORTH","MERGE","RW09"],"class":"jet","verdict":"impossible"}]`

    flyable = ray.get("{first}/routes?verdict=flyable&class=jet")
    expect listed(flyable) == "2 jet, 3 jet, 4 jet"
    expect flyable.json_at("items.0.altitudes_ft") == "[15000,11500,4000]"
    expect ray.get("{first}/routes?class=glider").status() == 400
  })
}

test "an empty filter is no filter, and an unknown or repeated verdict is refused" {
  with_server(() => {
    (_, ray, _) = set_up()
    expect listed(ray.get("{first}/routes?class=&verdict="))
      == "1 jet, 1 turboprop, 2 jet, 2 turboprop, 3 jet, 3 turboprop, 4 jet, 4 turboprop"
    for query in ["verdict=blocked", "verdict=flyable&verdict=impossible"] {
      refused = ray.get("{first}/routes?{query}")
      expect refused.status() == 400 and refused.text_at("field") == "verdict"
    }
  })
}

test "pages of routes leave nothing out, and repeat nothing" {
  with_server(() => {
    (_, ray, _) = set_up()
    path = "{first}/routes?verdict=flyable&limit=4"
    page = ray.get(path)
    expect listed(page) == "1 turboprop, 2 jet, 2 turboprop, 3 jet"
    last = ray.get("{path}&after={page.text_at("next")}")
    expect listed(last) == "3 turboprop, 4 jet, 4 turboprop" and not last.contains(`"next"`)
    expect listed(ray.get("{path}&after=999")) == ""
    expect ray.get("{path}&after=-1").status() == 400
  })
}

test "pages of any size add up to the whole search" {
  with_server(() => {
    (_, ray, _) = set_up()
    for filter in ["", "&class=jet", "&verdict=impossible", "&verdict=flyable&class=jet"] {
      for limit in [1, 3] {
        path = "{first}/routes?limit={limit}{filter}"
        var page = ray.get(path)
        var pages: List<Text> = [listed(page)]
        while page.contains(`"next"`) {
          page = ray.get("{path}&after={page.text_at("next")}")
          pages.push(listed(page))
        }

        expect pages.join(", ") == listed(ray.get("{first}/routes?limit=100{filter}"))
      }
    }
  })
}
