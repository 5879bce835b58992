// Some text suggests far more guesses than could ever be tried. So the second look earns the right
// to work as it reads, and no text can keep it busy for longer than its size pays for.

must not panic

// Work is counted in bytes that are looked at, which take about a nanosecond each.
const work_per_byte = 512

// What it starts with, and the most that it can save up for a hard section.
const max_savings = 1 << 30

pub type Allowance { left: Int = max_savings } where -max_savings <= left <= max_savings

pub fn Allowance.new() -> Allowance { Allowance {} }

pub fn Allowance.earn(edit self, bytes_read: Size) {
  @left = min(@left + min(bytes_read, max_savings) * work_per_byte, max_savings)
}

// A guess that has begun is finished, even if that leaves a debt.
pub fn Allowance.spend(edit self, work: Size) { @left = max(@left - work, -max_savings) }

pub fn Allowance.is_spent(self) -> Bool { @left <= 0 }
