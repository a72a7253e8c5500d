// A form that's being filled in, and what it comes to.
import time
import ./fields { Field }
import ./park { Change, ClockTime, Location, Name, Settings, Slab, is_same_name }

pub type Purpose =
  | locate
  | edit_location(Location)
  | edit_settings(Settings)
  | add_slab(id: Text)
  | edit_slab(Slab)
  | choose_date

pub data Entry { field: Field, text: Text = "" }
pub data Complaint { field: Field, reason: Text }  // Why a field needs attention.
pub data Form { purpose: Purpose, entries: List<Entry>, complaint: Text = "" }

pub type Answer = change(Change) | date(time.Date)

fn blank(purpose: Purpose, wanted: [Field]) -> Form {
  Form { purpose, entries: wanted.map(field => Entry { field }) }
}

pub fn new_location() -> Form {
  blank(:locate, [:park_name, :latitude, :longitude, :time_zone])
}

pub fn new_slab(id: Text) -> Form {
  blank(:add_slab(id), [:slab_name, :trail, :tilt, :facing, :skyline, :walk])
}

pub fn new_date() -> Form { blank(:choose_date, [:date]) }

pub fn for_location(location: Location) -> Form {
  Form {
    purpose: :edit_location(location),
    entries: [
      Entry { field: :park_name, text: location.name },
      Entry { field: :latitude, text: "{location.latitude}" },
      Entry { field: :longitude, text: "{location.longitude}" },
      Entry { field: :time_zone, text: location.time_zone },
    ],
  }
}

pub fn for_settings(settings: Settings) -> Form {
  Form {
    purpose: :edit_settings(settings),
    entries: [
      Entry { field: :guides, text: "{settings.guides}" },
      Entry { field: :opens, text: fields.write_clock_time(settings.opens) },
      Entry { field: :closes, text: fields.write_clock_time(settings.closes) },
      Entry { field: :stay, text: "{settings.stay}" },
    ],
  }
}

pub fn for_slab(slab: Slab) -> Form {
  Form {
    purpose: :edit_slab(slab),
    entries: [
      Entry { field: :slab_name, text: slab.name },
      Entry { field: :trail, text: slab.trail },
      Entry { field: :tilt, text: fields.write_degrees(slab.tilt) },
      Entry { field: :facing, text: fields.write_degrees(slab.facing) },
      Entry { field: :skyline, text: fields.write_skyline(slab.skyline) },
      Entry { field: :walk, text: fields.write_walk(slab.walk) },
    ],
  }
}

// Fails with the first field that needs attention. `slabs` are those that the park has.
pub fn Form.answer(self, slabs: [Slab]) -> Answer {
  var reading = Reading { form: self, slabs }
  reading.answer() else fail reading.complaints[0]
}

// Fails if this field needs attention, whether or not an earlier one does.
pub fn Form.check(self, field: Field, slabs: [Slab]) {
  var reading = Reading { form: self, slabs }
  _ = reading.answer()
  if reading.complaints.first_where(it => it.field == field) is some(complaint) { fail complaint }
}

// Goes through a form from the top. A method that returns none has left a complaint. It reads all
// of its fields even so, so that one field is checked by just the code that makes the answer.
type Reading { form: read Form, slabs: [Slab], complaints: List<Complaint> = [] }

fn Reading.answer(edit self) -> Answer? {
  match @form.purpose {
    :locate => :change(:locate(try @location()))
    :edit_location(before) => :change(:edit_location(before, try @location()))
    :edit_settings(before) => :change(:edit_settings(before, try @settings()))
    :choose_date => :date(try @read(:date, fields.read_date))
    :add_slab(id) => :change(:add_slab(try @slab(id)))
    :edit_slab(before) => :change(:edit_slab(before, try @slab(before.id), :not_asked))
  }
}

fn Reading.location(edit self) -> Location? {
  name = @read(:park_name, fields.read_name)
  latitude = @read(:latitude, fields.read_latitude)
  longitude = @read(:longitude, fields.read_longitude)
  time_zone = @read(:time_zone, fields.read_time_zone)
  Location {
    name: try name,
    latitude: try latitude,
    longitude: try longitude,
    time_zone: try time_zone,
  }
}

fn Reading.settings(edit self) -> Settings? {
  guides = @read(:guides, fields.read_guides)
  opens = @read(:opens, fields.read_clock_time)
  closes = @closes(opens)
  stay = @read(:stay, fields.read_stay)
  Settings { guides: try guides, opens: try opens, closes: try closes, stay: try stay }
}

fn Reading.closes(edit self, opens: ClockTime?) -> ClockTime? {
  closes = try @read(:closes, fields.read_clock_time)
  if opens is some(opening) and opening >= closes {
    @complain(:closes, "Opens has to be before Closes.")
    return none
  }

  closes
}

fn Reading.slab(edit self, id: Text?) -> Slab? {
  name = @slab_name()
  trail = @read(:trail, fields.read_name)
  tilt = @read(:tilt, fields.read_tilt)
  facing = @read(:facing, fields.read_facing)
  skyline = @read(:skyline, fields.read_skyline)
  walk = @read(:walk, fields.read_walk)
  Slab {
    name: try name,
    trail: try trail,
    tilt: try tilt,
    facing: try facing,
    skyline: try skyline,
    walk: try walk,
    id,
  }
}

fn Reading.slab_name(edit self) -> Name? {
  others = @slabs.filter_map(slab => {
    if @form.purpose is :edit_slab(own) and slab.is_unrenamed(own, @slabs) {
      none
    } else {
      slab.name
    }
  })

  if @form.purpose is :edit_slab(_) and others.size == @slabs.size {
    @complain(:slab_name, "Another copy has renamed or deleted this slab.")
    return none
  }

  name = try @read(:slab_name, fields.read_name)
  if others.any(other => is_same_name(other, name)) {
    @complain(:slab_name, "Another slab has that name.")
    return none
  }

  name
}

fn Reading.read<T: Owned>(edit self, field: Field, reader: fn(Str) -> T?) -> T? {
  text = @form.text_of(field)
  value = reader(text)
  if value is none {
    fault = if text.is_blank() { "can't be empty" } else { "isn't valid" }
    @complain(field, "{field.label} {fault}.")
  }

  value
}

fn Reading.complain(edit self, field: Field, reason: Str) {
  @complaints.push(Complaint { field, reason })
}

fn Form.text_of(self, field: Field) -> Str {
  entry = @entries.first_where(entry => entry.field == field) else panic("the form has that field")
  entry.text
}
