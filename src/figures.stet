// What's reported for one model in one month.
import ./content { Cents, Content, Units, max_cents, max_units }

// How many vehicles were built while a subassembly met its threshold, and how many while it didn't.
pub data Status { originating: Units = 0, short: Units = 0 }

pub data Figures {
  units: Units = 0,
  value: Cents = 0,
  regional: Cents = 0,
  subassemblies: Map<Text, Status> = Map(),
} where regional <= value

pub data TooLarge {}

pub fn Figures.content(self) -> Content { Content { value: @value, regional: @regional } }

// Adds vehicles that are each worth `value`, with `foreign` of that foreign.
pub fn Figures.add_vehicles(edit self, units: Units, value: Cents, foreign: Cents) {
  require foreign <= value
  claim fails == (old @units + units > max_units or old @value + units * value > max_cents)
  claim if succeeds {
    @units == old @units + units
      and @value == old @value + units * value
      and @value - @regional == old @value - old @regional + units * foreign
  }

  if @units + units > max_units or i128(units) * value + @value > max_cents { fail TooLarge {} }
  @units += units
  @value += units * value
  @regional += units * (value - foreign)
}

pub fn Figures.add_status(edit self, subassembly: Str, units: Units, is_short: Bool) {
  edit status = @subassemblies.get_or_insert(subassembly, Status {})
  if is_short { status.short += units } else { status.originating += units }
}
