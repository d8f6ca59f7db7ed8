// The station's pumps, with their hours and roles.

pub const max_pumps = 4

pub type PumpCount = Int where 2 <= it <= max_pumps

// A pump's position, from 0. Operators and panels know it by its `number`.
pub type Pump = Int where 0 <= it < max_pumps

pub fn number(pump: Pump) -> Int { pump + 1 }

pub type Roster {
  pub readonly pump_count: PumpCount,
  pub readonly run_times: [Duration; max_pumps] = [0s; max_pumps],
  pub readonly lead: Pump? = 0,
}

pub fn Roster.new(pump_count: PumpCount) -> Roster { Roster { pump_count } }
