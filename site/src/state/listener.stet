// The listener, and what she hears in this county, from this viewpoint and in this year.
import ../invent/atlas { CountyNumber }
import ../rules/hearing { Ear, ear_under, hear }
import ../rules/insects { insects_near }
import ./calendar
import ./county
import ./pencil
import ./playback
import ./viewpoint
import ./woods

pub var has_begun = false

// While she sketches, she listens through the pencil, and so can feel for a chorus's edge.
pub live ear = if pencil.is_drawing {
  Ear { ..ear_under(viewpoint.camera), at: pencil.tip(), reach: pencil.radius }
} else {
  ear_under(viewpoint.camera)
}

pub live choruses = hear(woods.with_reserves, @ear, calendar.year)
pub live insects = insects_near(woods.with_reserves, @ear, calendar.year)

pub fn begin() {
  @has_begun = true
  county.remember()
}

pub fn travel_to(number: CountyNumber) {
  pencil.put_down()
  if number != county.number { playback.stop() }
  county.choose(number)
  viewpoint.start_over()
  calendar.start_over()
}
