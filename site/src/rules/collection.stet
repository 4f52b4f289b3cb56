// The stars that a player has, which `Progress.all_stars` gathers.
part of progress

pub type Collection {
  // The Text keys are the names of the factory's kinds.
  medals: Map<Text, Medal>,

  // A homemade star belongs to a shape, and two molds can round to one shape.
  own_medals: Map<Shape, Medal>,

  // The mold that most recently filled the box.
  starred_mold: Mold?,
}
  claim every method { loses_nothing(old @own_medals, @own_medals) }

// No homemade shape's star is lost, or turns from gold to silver.
spec fn loses_nothing(before: Map<Shape, Medal>, after: Map<Shape, Medal>) -> Bool {
  every outline: Shape { worth(after.get(outline)) >= worth(before.get(outline)) }
}

spec fn worth(medal: Medal?) -> Int {
  if medal == :gold { 2 } else if medal == :silver { 1 } else { 0 }
}

// The player's own chocolate has the star of the shape that it has now.
pub fn Collection.medal(self, kind: Kind, own_mold: Mold) -> Medal? {
  claim result == @medal_with(kind, own_mold.shape())

  if kind == :homemade { @own_medals.get(own_mold.shape()) } else { @medals.get(kind.name) }
}

// The starred mold, unless there's none or it gives the present shape.
pub fn Collection.way_back(self, own_mold: Mold) -> Mold? {
  starred = try @starred_mold
  if starred.shape() == own_mold.shape() { none } else { starred }
}

// Takes in stars, of which the latest comes last.
fn Collection.collect(edit self, stars: [Star]) {
  claim @has_collected(old self, stars)

  for number, star in stars {
    invariant @has_collected(old self, stars[..number])

    @give(star)
  }
}

fn Collection.give(edit self, star: Star) {
  if star.mold is some(molded) {
    @starred_mold = molded
    outline = molded.shape()
    if @own_medals.get(outline) != :gold { @own_medals[outline] = star.medal }
  } else if @medals.get(star.kind.name) != :gold {
    @medals[star.kind.name] = star.medal
  }
}

spec fn Collection.has_collected(self, before: Collection, stars: [Star]) -> Bool {
  // Each chocolate and shape has the best star that it has earned, whatever their order.
  (every kind: Kind {
    every outline: Shape {
      every medal: Medal {
        (worth(@medal_with(kind, outline)) >= worth(medal))
          == (worth(before.medal_with(kind, outline)) >= worth(medal) or any star in stars {
            star.is_for(kind, outline) and worth(star.medal) >= worth(medal)
          })
      }
    }
  })
    // The last mold to fill the box is the starred one, even if its star is no better.
    and @starred_mold == last_mold(before.starred_mold, stars)
}

spec fn last_mold(earlier: Mold?, stars: [Star]) -> Mold? {
  latest = stars.last() else return earlier
  if latest.mold is none { last_mold(earlier, stars[..stars.size - 1]) } else { latest.mold }
}

// The star that this kind would show, if the player's mold gave this shape.
spec fn Collection.medal_with(self, kind: Kind, outline: Shape) -> Medal? {
  if kind == :homemade { @own_medals.get(outline) } else { @medals.get(kind.name) }
}

spec fn Star.is_for(self, kind: Kind, outline: Shape) -> Bool {
  @kind == kind and if @mold is some(molded) { molded.shape() == outline }
}
