// Numbers and sets of nights, and cutting a set into blocks.
import ./lanes { NightNumbers, width }

pub type Nights = Int where 1 <= it <= 1_000_000_000

// Rounds to the nearest whole number.
pub fn average(total: Size, nights: Nights) -> Size { (total + nights / 2) / nights }

const last_number = 1 << 56

pub spec fn numbered(first: Size, count: Int) -> [Size] {
  claim result.size == max(count, 0)
  claim every i, number in result { number == min(first + i, last_number) }

  if count <= 0 { return [] }
  numbered(first, count - 1) + [Size(min(first + count - 1, last_number))]
}

pub type NightSet = range(first: Size, count: Size) | listed(List<u32>)

pub spec fn NightSet.all(self) -> [Size] {
  opaque

  match self {
    :range(first, count) => numbered(first, count)
    :listed(numbers) => numbers.map(number => Size(number))
  }
}

pub fn NightSet.count(self) -> Size {
  claim result == @all().size

  match self {
    :range(_, count) => count
    :listed(numbers) => numbers.size
  }
}

fn NightSet.number(self, position: Size) -> Size {
  claim position >= @all().size or result == @all()[position]

  match self {
    :range(first, _) => first + position
    :listed(numbers) => numbers[position]
  }
}

// A block's nights. Lanes after the first `used` repeat the last night, and aren't to be counted.
pub data BlockNights { numbers: NightNumbers, used: Size } where 1 <= used <= width

pub spec fn BlockNights.counted(self) -> [Size] { @numbers[..@used] }

// The nights of the blocks from `first` up to `end`, as far as there are any.
pub spec fn in_blocks(numbers: [Size], first: Int, end: Int) -> [Size] {
  from = min(max(first * width, 0), numbers.size)
  numbers[from..min(max(end * width, from), numbers.size)]
}

pub fn NightSet.block(self, index: Size) -> BlockNights {
  claim result.counted() == in_blocks(@all(), index, index + 1)

  first = index * width
  used = min(@count() - first, width)
  var numbers: NightNumbers = [0; width]
  for k in 0..width { numbers[k] = @number(first + min(k, used - 1)) }
  BlockNights { numbers, used }
}
