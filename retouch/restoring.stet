// Turns a scan's medians into the retouched scan, by putting back each pixel that isn't marked.

import parallel

// The number of parts is limited, so that their counts take no more memory for a taller scan.
const max_parts = 32
const min_part_size = 1 << 16

// Returns how many pixels are marked, and so keep their medians.
pub fn restore(pixels: [u8], record: [u8], edit output: [u8]) -> Size {
  require record.size == pixels.size, output.size == pixels.size
  claim every i in 0..output.size {
    output[i] == if record[i] == 0 { pixels[i] } else { (old output)[i] }
  }

  claim result == record.count(mark => mark != 0)

  size = max(pixels.size.ceil_div(max_parts), min_part_size)
  var counts = [0; max_parts]
  parallel.each_index(pixels.size.ceil_div(size), k => {
    invariant counts.sum() == record[..min(k * size, record.size)].count(mark => mark != 0)

    edit medians = output.chunk_up_to(k, size)
    counts[k] = restore_part(pixels.chunk_up_to(k, size), record.chunk_up_to(k, size), edit medians)
  })

  counts.sum()
}

simd fn restore_part(pixels: [u8], record: [u8], edit output: [u8]) -> Size {
  require record.size == pixels.size, output.size == pixels.size
  claim every i in 0..output.size {
    output[i] == if record[i] == 0 { pixels[i] } else { (old output)[i] }
  }

  claim result == record.count(mark => mark != 0)

  for i in 0..output.size {
    output[i] = if record[i] == 0 { pixels[i] } else { output[i] }
  }

  record.count(mark => mark != 0)
}
