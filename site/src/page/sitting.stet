// All that belongs to one address, from one spring to the next. A new address starts it afresh.
import ../advice/advice { Advice }
import ../river/world { World }
import ./latest_jam { LatestJam }

pub data Sitting {
  world: World,
  advice: Advice,
  latest_jam: LatestJam = LatestJam(),
  has_closed_report: Bool = false,
}

pub fn Sitting.new(number: Int) -> Sitting {
  world = World.under_way(number)
  Sitting { advice: Advice(world), world }
}

pub fn Sitting.step(edit self) {
  @world.step()
  @advice.follow(@world)
  @latest_jam.follow(@world, @advice)

  // Closing the report only lasts while the spring is over. It shows again at the next ending,
  // whether that's next year's, or this one's after a jam has been tried again.
  if not @world.season().is_over() { @has_closed_report = false }
}

// Returns false if this spring has had no jam.
pub fn Sitting.try_again(edit self) -> Bool { @latest_jam.try_again(edit @world, edit @advice) }

pub fn Sitting.shows_report(self) -> Bool { @world.season().is_over() and not @has_closed_report }
