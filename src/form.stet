// A form that's being filled in, and what it comes to.
import time
import ./fields { Field }
import ./park { Change, ClockTime, Location, Name, Settings, Slab, is_same_name }

pub type Purpose =
  | locate
  | edit_location(Location)
  | edit_settings(Settings)
  | add_slab(id: Text)
  | edit_slab(Slab)
  | choose_date

pub data Entry { field: Field, text: Text = "" }
pub data Refusal { field: Field, reason: Text }
pub data Form { purpose: Purpose, entries: List<Entry>, complaint: Text = "" }

pub type Answer = change(Change) | date(time.Date)

fn blank(purpose: Purpose, wanted: [Field]) -> Form {
  Form { purpose, entries: wanted.map(field => Entry { field }) }
}

pub fn new_location() -> Form {
  blank(:locate, [:park_name, :latitude, :longitude, :time_zone])
}

pub fn new_slab(id: Text) -> Form {
  blank(:add_slab(id), [:slab_name, :trail, :tilt, :facing, :skyline, :walk])
}

pub fn new_date() -> Form { blank(:choose_date, [:date]) }

pub fn for_location(location: Location) -> Form {
  Form {
    purpose: :edit_location(location),
    entries: [
      Entry { field: :park_name, text: location.name },
      Entry { field: :latitude, text: "{location.latitude}" },
      Entry { field: :longitude, text: "{location.longitude}" },
      Entry { field: :time_zone, text: location.time_zone },
    ],
  }
}

pub fn for_settings(settings: Settings) -> Form {
  Form {
    purpose: :edit_settings(settings),
    entries: [
      Entry { field: :guides, text: "{settings.guides}" },
      Entry { field: :opens, text: fields.write_clock_time(settings.opens) },
      Entry { field: :closes, text: fields.write_clock_time(settings.closes) },
      Entry { field: :stay, text: "{settings.stay}" },
    ],
  }
}

pub fn for_slab(slab: Slab) -> Form {
  Form {
    purpose: :edit_slab(slab),
    entries: [
      Entry { field: :slab_name, text: slab.name },
      Entry { field: :trail, text: slab.trail },
      Entry { field: :tilt, text: fields.write_degrees(slab.tilt) },
      Entry { field: :facing, text: fields.write_degrees(slab.facing) },
      Entry { field: :skyline, text: fields.write_skyline(slab.skyline) },
      Entry { field: :walk, text: fields.write_walk(slab.walk) },
    ],
  }
}

// Fails with the first field that needs attention. `slabs` are those that the park has.
pub fn Form.answer(self, slabs: [Slab]) -> Answer {
  match @purpose {
    :locate => :change(:locate(@location()))
    :edit_location(before) => :change(:edit_location(before, @location()))
    :edit_settings(before) => :change(:edit_settings(before, @settings()))
    :choose_date => :date(@read(:date, fields.read_date))
    :add_slab(id) => :change(:add_slab(@slab(id, slabs)))
    :edit_slab(before) => :change(:edit_slab(before, @slab(before.id, slabs), :not_asked))
  }
}

// Fails if this field needs attention, whether or not an earlier one does.
pub fn Form.check(self, field: Field, slabs: [Slab]) {
  match field {
    :park_name | :trail => _ = @read(field, fields.read_name)
    :latitude => _ = @read(field, fields.read_latitude)
    :longitude => _ = @read(field, fields.read_longitude)
    :time_zone => _ = @read(field, fields.read_time_zone)
    :slab_name => _ = @slab_name(slabs)
    :tilt => _ = @read(field, fields.read_tilt)
    :facing => _ = @read(field, fields.read_facing)
    :skyline => _ = @read(field, fields.read_skyline)
    :walk => _ = @read(field, fields.read_walk)
    :guides => _ = @read(field, fields.read_guides)
    :opens => _ = @read(field, fields.read_clock_time)
    :closes => _ = @closes()
    :stay => _ = @read(field, fields.read_stay)
    :date => _ = @read(field, fields.read_date)
  }
}

fn Form.location(self) -> Location {
  Location {
    name: @read(:park_name, fields.read_name),
    latitude: @read(:latitude, fields.read_latitude),
    longitude: @read(:longitude, fields.read_longitude),
    time_zone: @read(:time_zone, fields.read_time_zone),
  }
}

fn Form.settings(self) -> Settings {
  Settings {
    guides: @read(:guides, fields.read_guides),
    opens: @read(:opens, fields.read_clock_time),
    closes: @closes(),
    stay: @read(:stay, fields.read_stay),
  }
}

fn Form.closes(self) -> ClockTime {
  closes = @read(:closes, fields.read_clock_time)
  if fields.read_clock_time(@text_of(:opens)) is some(opens) and opens >= closes {
    fail Refusal { field: :closes, reason: "Opens has to be before Closes." }
  }

  closes
}

fn Form.slab(self, id: Text?, slabs: [Slab]) -> Slab {
  Slab {
    name: @slab_name(slabs),
    trail: @read(:trail, fields.read_name),
    tilt: @read(:tilt, fields.read_tilt),
    facing: @read(:facing, fields.read_facing),
    skyline: @read(:skyline, fields.read_skyline),
    walk: @read(:walk, fields.read_walk),
    id,
  }
}

fn Form.slab_name(self, slabs: [Slab]) -> Name {
  others = slabs.filter(slab => not (@purpose is :edit_slab(own) and slab.is_unrenamed(own, slabs)))
  if @purpose is :edit_slab(_) and others.size == slabs.size {
    fail Refusal { field: :slab_name, reason: "Another copy has renamed or deleted this slab." }
  }

  name = @read(:slab_name, fields.read_name)
  if others.any(other => is_same_name(other.name, name)) {
    fail Refusal { field: :slab_name, reason: "Another slab has that name." }
  }

  name
}

fn Form.read<T: Owned>(self, field: Field, reader: fn(Str) -> T?) -> T {
  text = @text_of(field)
  fault = if text.is_blank() { "can't be empty" } else { "isn't valid" }
  reader(text) else fail Refusal { field, reason: "{field.label} {fault}." }
}

fn Form.text_of(self, field: Field) -> Str {
  entry = @entries.first_where(entry => entry.field == field) else panic("the form has that field")
  entry.text
}
