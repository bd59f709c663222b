// The line, from the valley to the summit. route.tests checks that no plan can be beaten, and
// released.tests that no edit costs a player stars.
import ./leg { Leg }

pub const stars_on_offer: Int = 3 * legs.size

// The station that a leg leaves from.
pub fn origin_of(index: Int) -> Text {
  if index == 0 { "Level Junction" } else { legs[index - 1].station }
}

pub const legs: List<Leg> = [
  Leg {
    station: "Little Wobbling",
    landscape: :meadow,
    passenger: "Mr. Oompah",
    remark: "Do mind the trombone. One more case, hooked in just so, should hold it.",
    required: [:trombone],
    spares: [:boots, :tuba, :saddle],
    plan: """
      aaab
      a.bb
      ..b.
      """,
  },
  Leg {
    station: "Teeter Cross",
    landscape: :meadow,
    passenger: "Lady Fennimore",
    remark: "My hat is small and easily upset. Find it a corner, and shut it in.",
    required: [:hatbox],
    spares: [:skis, :tuba, :camera, :antlers],
    plan: """
      aebbbb
      eee...
      ..e...
      """,
  },
  Leg {
    station: "Jostle Green",
    landscape: :meadow,
    passenger: "Banjo Pete",
    remark: "A case that holds mine needs holding too. That's the whole song.",
    required: [:banjo],
    spares: [:satchel, :trombone, :easel, :saddle],
    plan: """
      aaabb
      .accb
      ...c.
      ...c.
      """,
  },
  Leg {
    station: "Cider Halt",
    landscape: :orchard,
    passenger: "Mrs. Bellows",
    remark: "The cupboards are part of the walls, dear. Lean on them all you like.",
    required: [:tuba],
    spares: [:golf, :trombone, :easel, :saddle, :trunk],
    plan: """
      ##aaa.b
      ...aacb
      ...cccb
      .....##
      """,
  },
  Leg {
    station: "Tumbledown",
    landscape: :orchard,
    passenger: "Colonel Canter",
    remark: "The hatbox would fit inside the saddle. I don't say that it should.",
    required: [:hatbox, :saddle],
    spares: [:satchel, :camera, :antlers, :telescope],
    plan: """
      ac.bbb
      cceb.b
      .eee..
      ...e..
      """,
  },
  Leg {
    station: "Pillar's End",
    landscape: :orchard,
    passenger: "Ingrid Slalom",
    remark: "That pillar is as good as a wall. Hook something round it.",
    required: [:skis],
    spares: [:golf, :trombone, :easel, :saddle, :sextant],
    plan: """
      aaaabbb
      ..eee..
      ..e#e..
      .......
      .......
      """,
  },
  Leg {
    station: "Swerve Hollow",
    landscape: :forest,
    passenger: "Captain Aileron",
    remark: "Nothing but small bags to go with my propeller. Try a staircase.",
    required: [:propeller],
    spares: [:valise, :golf, :satchel, :hamper, :banjo],
    plan: """
      .a.....
      aaa....
      .abbd..
      ...ddf.
      ....fff
      """,
  },
  Leg {
    station: "Crooked Pines",
    landscape: :forest,
    passenger: "Madame Ochre",
    remark: "Who says that you must use the whole canvas? Leave me some space.",
    required: [:easel, :hamper],
    spares: [:satchel, :trombone, :tuba, :saddle, :saxophone],
    plan: """
      ...##abb
      .....abb
      ....aac.
      .....ccd
      .....ddd
      """,
  },
  Leg {
    station: "Rattle Gorge",
    landscape: :forest,
    passenger: "The Switchback Trio",
    remark: "We always travel together, and we don't need much backing.",
    required: [:saxophone, :trombone, :accordion],
    spares: [:valise, :carpetbag, :tuba, :propeller],
    plan: """
      ..a.....
      aaab....
      abbbeecc
      ...eecc.
      .....c..
      """,
  },
  Leg {
    station: "Hairpin Pass",
    landscape: :snow,
    passenger: "Professor Parallax",
    remark: "By my reckoning, the shortest way across runs from cupboard to cupboard.",
    required: [:telescope, :hamper],
    spares: [:satchel, :banjo, :carpetbag, :boots, :trombone],
    plan: """
      #aaaa....
      ..abb....
      ...bbc...
      ....ccee.
      .....ee##
      """,
  },
  Leg {
    station: "St. Vertigo",
    landscape: :snow,
    passenger: "The Countess",
    remark: "One travels light. One would like it to look that way.",
    required: [:trunk, :valise],
    spares: [:hatbox, :banjo, :boots, :easel, :accordion],
    plan: """
      ....aa...
      ....aa...
      ..eeaa#..
      fbbee....
      fff......
      ##.......
      """,
  },
  Leg {
    station: "Corkscrew Summit",
    landscape: :snow,
    passenger: "Aunt Agatha",
    remark: "Nine squares long, and not a pillar in sight. I shall be listening for bumps.",
    required: [:trunk, :carpetbag],
    spares: [:hatbox, :valise, :boots, :trombone, :sextant],
    plan: """
      aaa......
      aaabb....
      ..bbdde..
      .....ee.f
      .....efff
      """,
  },
]
