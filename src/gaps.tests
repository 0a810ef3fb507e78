import ./indexes { Ending, Index, IndexBuilder, Stored }
import ./openings { Dive, Opening }

// A drive of a generated dive, with the distance of each of its records. These may fall.
data Plan { metres: List<i8> } where metres.size <= 3

type Pattern = List<Plan> where 1 <= it.size <= 14
type Choice = List<u8> where 1 <= it.size <= 4

const drive_count = 24

fn tag_of(number: Int) -> Tag { Tag { id: u64(number), name: "D{number}" } }

// Returns where each drive's records are.
fn positions_of(pattern: Pattern) -> List<List<Position>> {
  var count = 0
  List.filled_by(drive_count, i => pattern[i % pattern.size].metres.map(metres => {
    count += 1
    records.parse("{count} {metres} section a").at
  }))
}

fn links_of(dive: [List<Position>]) -> List<Link> {
  var links = List<Link>()
  var opening = Opening { dive: Dive { id: 1, name: "d", overlap: 2 }, number: 1 }
  for positions in dive {
    var builder = IndexBuilder.empty(), tail = opening.tail()
    for at in positions {
      record = records.parse("{at.number} {at.distance} section a")
      builder.enter(record, "", Stored { offset: 0, size: 1 })
      tail.push(record)
    }

    (number, span) = (opening.number, builder.span())
    ending: Ending = if number == dive.size { :finished } else { :handoff(tag_of(number + 1)) }
    index = Index { sections: builder.sections, ending }
    links.push(Link { place: "", tag: tag_of(number), opening, index, span })
    opening = opening.next(Summary { number, tag: tag_of(number), span }, tail, 1000)
  }

  links
}

fn after_drives(dive: [List<Position>], count: Int) -> Text {
  if dive[..count].flat_map(each => each).last() is some(at) {
    "after {at}"
  } else {
    "after the dive's start"
  }
}

fn contents(positions: [Position]) -> Text {
  if positions.is_empty() { return "no records" }
  last = positions.size - 1
  distances = positions.map(at => at.distance).sorted()
  "records {positions[0].number} to {positions[last].number}, {distances[0]} m to {distances[last]} m"
}

// What someone who had the whole dive would say of the drives that aren't `present`.
fn plain_messages(dive: [List<Position>], present: [Int]) -> List<Text> {
  var messages = List<Text>(), previous = 0
  for number in present {
    (first, last) = (previous + 1, number - 9)
    if first <= last {
      which = if first == last { "drive {first}" } else { "drives {first} to {last}" }
      end = if dive[last..number - 1].flat_map(each => each).first() is some(at) {
        " and before {at}"
      } else if dive[..last].flat_map(each => each).last() is some(at) {
        ", up to {at}"
      } else {
        ""
      }

      messages.push("missing {which}: everything {after_drives(dive, previous)}{end}")
    }

    for absent in max(first, last + 1)..number {
      messages.push("missing drive {absent} (D{absent}): {contents(dive[absent - 1])}")
    }

    previous = number
  }

  if previous < dive.size {
    title = "drive {previous + 1} (D{previous + 1})"
    messages.push("missing {title} and any later ones: everything {after_drives(dive, previous)}")
  }

  messages
}

test "any missing drives are named by where their records were" (
  pattern: Pattern,
  choice: Choice,
  is_choice_present: Bool,
) {
  dive = positions_of(pattern)
  chosen = choice.map(each => Int(each) % drive_count + 1)
  links = links_of(dive).filter(link => chosen.has(link.opening.number) == is_choice_present)
  expect chain.check(links) succeeds
  expect missing(links).map(gap => gap.message())
    == plain_messages(dive, links.map(link => Int(link.opening.number)))
}
