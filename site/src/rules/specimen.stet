// A specimen is what the machine recorded, and the choices that a technician has made about it.
import json { Json }
import math
import ./units { ForceUnit, LengthUnit }

// These bounds are far beyond any machine, and keep every stress and strain finite.
pub type Measured = F64 where -1e12 <= it <= 1e12
pub type Millimeters = F64 where 0.001 <= it <= 100_000.0

pub data Reading is Json { force: Measured, extension: Measured }

// The readings stay in the order and the units that they came in.
pub data Recording is Json {
  readings: List<Reading>,
  force_unit: ForceUnit = :newton,
  extension_unit: LengthUnit = :millimeter,
} where readings.size >= 2

pub type Section = round(diameter: Millimeters) | flat(width: Millimeters, thickness: Millimeters)
pub Section is Json

pub data Dimensions is Json { section: Section, gauge_length: Millimeters }

// What's been measured on the broken pieces: the final gauge length, and the size of the neck.
pub data Pieces is Json {
  gauge_length: Millimeters? = none,
  diameter: Millimeters? = none,
  width: Millimeters? = none,
  thickness: Millimeters? = none,
}

// The stretch that's taken as straight. It names readings by index, and includes both ends.
pub data FitWindow is Json { first: Size, last: Size } where first < last

pub table Letter | label: Str {
  a              | "A"
  b              | "B"
  c              | "C"
  d              | "D"
  e              | "E"
  f              | "F"
  g              | "G"
  h              | "H"
}

pub Letter is Json

// A pin keeps the judgment calls. Its figures follow the dimensions, the pieces and the offset, as
// all others do.
pub data Pin is Json { letter: Letter, window: FitWindow, excluded: Set<Int> }

pub data Specimen is Json {
  name: Text,
  recording: Frozen<Recording>,
  dimensions: Dimensions,
  pieces: Pieces = Pieces {},
  window: FitWindow = FitWindow { first: 0, last: 1 },
  excluded: Set<Int> = Set(),
  pins: List<Pin> = [],
  // Whether it's drawn while one of its sisters is open.
  is_overlaid: Bool = true,
  is_invented: Bool = false,
} where window.last < recording.readings.size

pub type Change =
  | set_window(FitWindow)
  | measure(Dimensions)
  | measure_pieces(Pieces)
  | exclude(List<Int>)
  | restore(List<Int>)
  | overlay(Bool)
  | pin
  | unpin(Letter)
  | recall(Letter)

// In square millimeters.
pub fn Section.area(self) -> F64 {
  claim 1e-7 <= result <= 1e11

  match self {
    :round(diameter) => math.pi * diameter * diameter / 4.0
    :flat(width, thickness) => width * thickness
  }
}

pub fn FitWindow.has(self, index: Int) -> Bool { @first <= index <= @last }

pub fn Specimen.reading_count(self) -> Size { @recording.readings.size }

pub fn Specimen.newtons(self, index: Int) -> F64 {
  @recording.readings[index].force * @recording.force_unit.newtons
}

pub fn Specimen.millimeters(self, index: Int) -> F64 {
  @recording.readings[index].extension * @recording.extension_unit.millimeters
}

pub fn Specimen.matches(self, pin: Pin) -> Bool {
  pin.window == @window and pin.excluded == @excluded
}

pub fn Specimen.pins_fit(self) -> Bool { @pins.all(pin => pin.window.last < @reading_count()) }

// There's none if this interpretation is pinned already, or if the letters have run out.
pub fn Specimen.next_pin(self) -> Pin? {
  if @pins.any(pin => @matches(pin)) { return none }
  letter = try Letter.all.first_where(letter => @pins.all(pin => pin.letter != letter))
  Pin { letter, window: @window, excluded: @excluded }
}

pub fn Specimen.apply(edit self, change: Change) {
  claim identical(@recording, old @recording)
  claim change is :pin | :unpin(_) or identical(@pins, old @pins)
  claim if change is :exclude(indexes) {
    every index: Int {
      @excluded.has(index) == ((old @excluded).has(index) or indexes.has(index))
    }
  }

  claim if change is :restore(indexes) {
    every index: Int {
      @excluded.has(index) == ((old @excluded).has(index) and not indexes.has(index))
    }
  }

  // Nothing else excludes or restores a reading, apart from going back to a pin.
  claim change is :exclude(_) | :restore(_) | :recall(_) or identical(@excluded, old @excluded)
  claim if change is :recall(letter) {
    match (old @pins).first_where(pin => pin.letter == letter) {
      some(pin) => @window == pin.window and identical(@excluded, pin.excluded)
      none => identical(self, old self)
    }
  }

  // What she enters is what's kept, and pinning or unpinning leaves the other pins alone.
  claim @dimensions == if change is :measure(entered) { entered } else { old @dimensions }
  claim change is :recall(_)
    or @window == if change is :set_window(chosen) { chosen } else { old @window }
  claim if change is :unpin(letter) {
    identical(@pins[..], (old @pins).filter(pin => pin.letter != letter))
  }

  claim if change is :pin {
    (old @pins).size <= @pins.size and every at, pin in @pins {
      if at < (old @pins).size {
        identical(pin, (old @pins)[at])
      } else {
        pin.window == @window and identical(pin.excluded, @excluded)
      }
    }
  }

  // A new interpretation does get its pin while there's a letter free, and it takes no other's.
  claim if change is :pin {
    is_new = every pin in old @pins { pin.window != @window or pin.excluded != @excluded }
    has_room = any letter: Letter {
      every pin in old @pins { pin.letter != letter }
    }

    @pins.size == (old @pins).size + (if is_new and has_room { 1 } else { 0 })
      and every added in @pins[(old @pins).size..] {
        every pin in old @pins { pin.letter != added.letter }
      }
  }

  // Measuring the pieces changes nothing else. Only a switch between round and flat changes them,
  // and that clears just the neck.
  claim match change {
    :measure_pieces(pieces) => identical(self, Specimen { ..old self, pieces })
    else => match (old @dimensions.section, @dimensions.section) {
      (:round(_), :round(_)) | (:flat(_, _), :flat(_, _)) => @pieces == old @pieces
      else => @pieces == Pieces { gauge_length: old @pieces.gauge_length }
    }
  }

  match change {
    :set_window(window) => @window = window
    :measure(dimensions) => {
      if (dimensions.section is :round(_)) != (@dimensions.section is :round(_)) {
        @pieces = Pieces { gauge_length: @pieces.gauge_length }
      }

      @dimensions = dimensions
    }
    :measure_pieces(pieces) => @pieces = pieces
    :exclude(indexes) => for index in indexes { @excluded.add(index) }
    :restore(indexes) => for index in indexes { @excluded.swap_remove(index) }
    :overlay(is_overlaid) => @is_overlaid = is_overlaid
    :pin => @pins.push(@next_pin() else return)
    :unpin(letter) => @pins.retain(pin => pin.letter != letter)
    :recall(letter) => {
      pin = @pins.first_where(pin => pin.letter == letter) else return
      (@window, @excluded) = (pin.window, pin.excluded)
    }
  }
}

expect Section.round(10.0).area().is_near(78.539816, 1e-6)
expect Section.flat(12.5, 4.0).area() == 50.0
