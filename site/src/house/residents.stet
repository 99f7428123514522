// The residents, who go about their routines and give off steam as they do.
import shading { Vec2, vec2 }
import ../rules/moisture { Moisture, Source }
import ../rules/stores { Coal }
import ./air { Air }
import ./plan { Opening }
import ./routines { Activity, Errand, Person }

// Speeds are in cells a minute.
const walking_speed: F32 = 0.42
const climbing_speed: F32 = 0.3
pub const ladder_x: F32 = 20

// Anyone who stays in air that's colder than this shivers.
pub const too_cold = 11.0

// What an activity does in a minute: it gives off `vapor` micrograms, and warms one cell of air by
// `degrees`. Hot water takes coal, so there's none once that has run out.
data Output { source: Source, vapor: Size, degrees: F64, coal_grams: Size }

// `at` is where the feet are, and `was_at` is where they were a minute ago.
pub data Resident {
  person: Person,
  errand: Errand,
  at: Vec2,
  was_at: Vec2,
  is_shivering: Bool = false,
  steam: Steam? = none,
}

// The vapor that someone gave off in the last minute.
pub data Steam { source: Source, at: Vec2, amount: Size }

pub fn everyone(hour: F64) -> List<Resident> {
  Person.all.map(person => {
    errand = person.errand_at(hour)
    Resident { person, errand, at: errand.place(), was_at: errand.place() }
  })
}

pub fn Resident.has_arrived(self) -> Bool { @at == @errand.place() }

pub fn Resident.is_doing(self, activity: Activity) -> Bool {
  @has_arrived() and @errand.activity == activity
}

pub fn Resident.room(self) -> plan.Room? { plan.room_under(@at - vec2(0, 0.5)) }

pub fn Resident.is_passing(self, opening: Opening) -> Bool {
  offset = (@at - vec2(0, 3) - opening.area.center()).abs()
  opening.kind is :door | :trapdoor and not @has_arrived() and offset.x < 2.4 and offset.y < 4
}

pub fn Resident.walk(edit self, hour: F64) {
  (@errand, @was_at) = (@person.errand_at(hour), @at)
  goal = @errand.place()
  if @at.y == goal.y {
    @at.x = toward(@at.x, goal.x, walking_speed)
  } else if @at.x == ladder_x {
    @at.y = toward(@at.y, goal.y, climbing_speed)
  } else {
    @at.x = toward(@at.x, ladder_x, walking_speed)
  }
}

fn toward(from: F32, to: F32, stride: F32) -> F32 {
  if (to - from).abs() <= stride { to } else { from + shading.sign(to - from) * stride }
}

// What the panel calls the steam from each activity.
spec fn source_of(activity: Activity) -> Source? {
  match activity {
    :sleep => :sleepers
    :cook => :kettles
    :bathe | :launder => :baths
    :rest | :play => none
  }
}

// How much of the last minute's vapor from this source was theirs, going by what they were doing.
pub spec fn Resident.gave_off(self, source: Source) -> Int {
  if @steam is some(steam) and source_of(@errand.activity) == source { steam.amount } else { 0 }
}

// The grams of coal that it took to make their steam.
pub spec fn Resident.coal_used(self) -> Int {
  if @steam is none { return 0 }
  match @errand.activity {
    :cook => 2
    :bathe | :launder => 3
    else => 0
  }
}

pub fn Resident.work(edit self, edit air: Air, edit moisture: Moisture, edit coal: Coal) {
  claim moisture.dew == old moisture.dew and moisture.vented == old moisture.vented
  claim every source: Source {
    moisture.released[Int(source)] == (old moisture).released[Int(source)] + @gave_off(source)
  }

  claim if @steam is some(steam) { source_of(@errand.activity) == steam.source }
  claim coal.is_down_by(@coal_used(), old coal)

  (@steam, @is_shivering) = (none, false)
  if not @has_arrived() { return }
  @is_shivering = air.mean_temperature(@errand.room) < too_cold

  output = @output() else return
  at = @errand.spout() else return
  cell = plan.cell_under(at) else return
  if coal.burn(output.coal_grams) < output.coal_grams { return }
  moisture.release(cell, output.source, output.vapor)
  air.temperature[cell] += output.degrees
  @steam = Steam { source: output.source, at, amount: output.vapor }
}

fn Resident.output(self) -> Output? {
  breath = if @person.is_child() { 380_000 } else { 450_000 }
  match @errand.activity {
    :sleep => Output { source: :sleepers, vapor: breath, degrees: 0.6, coal_grams: 0 }
    :cook => Output { source: :kettles, vapor: 2_400_000, degrees: 2.0, coal_grams: 2 }
    :bathe | :launder => Output { source: :baths, vapor: 2_600_000, degrees: 3.0, coal_grams: 3 }
    :rest | :play => none
  }
}
