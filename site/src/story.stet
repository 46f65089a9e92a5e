// What the title cards say, and when.
import ./pilgrimage { Headcount, Pilgrimage, everyone }

pub data Card { title: Text, line: Text }

const milestones: List<(Int, Text, Text)> = [
  (1, "The first has crossed.", "She sits on the steps to wait for the rest."),
  (100, "A hundred have crossed.", "They still know each other's names."),
  (1000, "A thousand have crossed.", "A village, and its cooking pots."),
  (10_000, "Ten thousand have crossed.", "At the back, nobody has moved yet."),
  (25_000, "Twenty-five thousand have crossed.", "Someone thinks the sky is a little paler."),
  (50_000, "Fifty thousand have crossed.", "It turns out that their clothes have colors."),
  (100_000, "A hundred thousand have crossed.", "The planks are worn smooth, and warm."),
  (175_000, "175,000 have crossed.", "A child who was counting has fallen asleep."),
  (250_000, "A quarter of a million have crossed.", "Dawn."),
  (375_000, "375,000 have crossed.", "There is tea on the far bank now."),
  (500_000, "Half a million have crossed.", "Each bank looks at the other, and sees itself."),
  (625_000, "625,000 have crossed.", "Nobody has been jostled. Nobody has fallen."),
  (750_000, "Three quarters have crossed.", "The hill has gone under them."),
  (900_000, "Nine hundred thousand have crossed.", "At the back, they can see the water."),
  (990_000, "990,000 have crossed.", "Play gently. These are the last."),
]

// The card for the highest milestone that has been reached.
pub fn milestone(arrived: Headcount) -> Card? {
  (_, title, line) = try milestones.last_where(((count, _, _)) => count <= arrived)
  Card { title, line }
}

// The card that stays up once the crowd has left the near bank.
pub fn finale(pilgrimage: Pilgrimage) -> Card? {
  match (pilgrimage.waiting, everyone - pilgrimage.arrived) {
    (0, 0) => Card { title: "A million have crossed.", line: "Every one of them was in the music." }
    (0, _) => Card { title: "The last one crosses alone.", line: "There is no hurry at all." }
    (1, 1) => Card { title: "999,999 have crossed.", line: "Open a gate, once more." }
    (1, _) => Card { title: "One is left.", line: "He has let everyone else go first." }
    else => none
  }
}

expect milestone(0) is none
expect milestone(999)?.title == "A hundred have crossed."
expect milestone(1000)?.title == "A thousand have crossed."
expect milestones == milestones.sorted()
expect finale(Pilgrimage(arrived: everyone - 2)) is none

test "each card comes at just the count that it gives" {
  in_words = [
    (1, "The first"), (100, "A hundred"), (1000, "A thousand"), (10_000, "Ten thousand"),
    (25_000, "Twenty-five thousand"), (50_000, "Fifty thousand"), (100_000, "A hundred thousand"),
    (250_000, "A quarter of a million"), (500_000, "Half a million"), (750_000, "Three quarters"),
    (900_000, "Nine hundred thousand"),
  ]
  for (count, title, _) in milestones {
    number = in_words.first_where(it => it.0 == count).map(it => "{it.1}") else count.with_commas()
    expect title.starts_with("{number} ha")
    expect milestone(count)?.title == title and milestone(count - 1)?.title != title
  }
}
