// A slow, plain model of flying a course, for the tests to compare with. It tries every list of
// altitudes, so its courses are short and low.
import ./descent { Altitude, Crossing }

pub type Level = Int where 0 <= it <= 4
pub data Sample { one: Level, other: Level, max_drop: Level }

pub fn small_course(samples: [Sample]) -> List<Crossing> {
  samples.first_items(5).map(sample => Crossing {
    floor: min(sample.one, sample.other),
    ceiling: max(sample.one, sample.other),
    max_drop: sample.max_drop,
  })
}

// Every way to descend along the course, whatever its restrictions say.
pub fn descents(course: [Crossing]) -> List<List<Altitude>> {
  var found: List<List<Altitude>> = [[]]
  for crossing in course {
    var longer = List<List<Altitude>>()
    for start in found {
      for altitude in 0..=4 {
        if start.last() is some(last) and (altitude > last or last - altitude > crossing.max_drop) {
          continue
        }

        var next = copy start
        next.push(altitude)
        longer.push(next)
      }
    }

    found = longer
  }

  found
}

// By how many feet in all these altitudes miss the restrictions.
pub fn miss(course: [Crossing], altitudes: [Altitude]) -> Int {
  var total = 0
  for i, crossing in course {
    if altitudes[i] < crossing.floor { total += crossing.floor - altitudes[i] }
    if altitudes[i] > crossing.ceiling { total += altitudes[i] - crossing.ceiling }
  }

  total
}

pub fn flights(course: [Crossing]) -> List<List<Altitude>> {
  descents(course).filter(altitudes => miss(course, altitudes) == 0)
}
