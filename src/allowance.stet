// Some text suggests far more guesses than could ever be tried. So the second look earns the right
// to work as it reads, and no text can keep it busy for longer than its size pays for.

must not panic

// Work is counted in bytes that are looked at, which take a few nanoseconds each.
const work_per_byte = 256

// The most that it can save up for a hard section.
pub const max_savings = 1 << 29

// The current section can't spend the last `reserved` of what's left.
pub type Allowance { left: Int, reserved: Size = 0 } where -max_savings <= left <= max_savings

pub fn Allowance.new(savings: Size) -> Allowance { Allowance { left: min(savings, max_savings) } }

// A section that's really lost may use all that it can, so half is kept for those that follow.
pub fn Allowance.begin_section(edit self) { @reserved = max(@left, 0) / 2 }

pub fn Allowance.earn(edit self, bytes_read: Size) {
  @left = min(@left + min(bytes_read, max_savings) * work_per_byte, max_savings)
}

// A guess that has begun is finished, even if that leaves a debt.
pub fn Allowance.spend(edit self, work: Size) { @left = max(@left - work, -max_savings) }

pub fn Allowance.is_spent(self) -> Bool { @left <= @reserved }
