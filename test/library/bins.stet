// The library that test/library.sh calls. Each function counts remainders, and returns one bin.

import loops { BlockSize, Range }

fn add_bins<n>(edit bins: [Int; n], later: [Int; n]) {
  for bin in 0..n { bins[bin] += later[bin] }
}

export fn in_array(numbers: [u32], bin: u16, block_size: BlockSize?) -> Int {
  counted = loops.fold(
    numbers,
    [0; 65_536],
    (edit bins, n) => bins[n % 65_536] += 1,
    (edit bins, take later) => add_bins(edit bins, later),
    block_size,
  )

  counted[bin]
}

export fn in_longer_array(numbers: [u32], bin: u16, block_size: BlockSize?) -> Int {
  counted = loops.fold_in(
    Range(0, numbers.size),
    [0; 262_144],
    (edit bins, i) => bins[numbers[i] % 65_536] += 1,
    (edit bins, take later) => add_bins(edit bins, later),
    block_size,
  )

  counted[bin]
}

// Unlike an array, this also owns memory, and its step can fail.
data Tally { bins: [Int; 65_536] = [0; 65_536], notes: List<Text> = [] }
pub data TooLarge { number: u32 }

export fn in_record(numbers: [u32], bin: u16, block_size: BlockSize?) -> Int fails TooLarge {
  counted = loops.fold(
    numbers,
    Tally {},
    (edit tally, number) => {
      if number > 1 << 30 { fail TooLarge { number } }
      tally.bins[number % 65_536] += 1
    },
    (edit tally, take later) => add_bins(edit tally.bins, later.bins),
    block_size,
  )

  counted.bins[bin] + counted.notes.size
}
