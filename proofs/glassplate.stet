// Why the windows and blemishes in the package's claims are those that its code is proved against.

part of glassplate

proof fn windows_agree(scan: Scan, radius: Int, x: Int, y: Int) {
  require scan.stride == scan.width
  claim window(scan.pixels, scan.width, scan.height, radius, x, y)
    == model.pixels_of(scan, radius, x - radius, x + radius + 1, y)

  (pixels, width, height) = (scan.pixels, scan.width, scan.height)
  prove every column in x - radius..x + radius + 1 {
    model.column_of(scan, column, y - radius, y + radius + 1)
      == range_list(y - radius, y + radius + 1).map(row => {
        pixels.get(max(min(row, height - 1), 0) * width + max(min(column, width - 1), 0)) else 0
      })
  } by {
    prove every row in y - radius..y + radius + 1 {
      pixels.get(max(min(row, height - 1), 0) * width + max(min(column, width - 1), 0))
        == model.pixel(scan, column, row)
    } by {
      unfold model.pixel(scan, column, row)
    }

    unfold model.column_of(scan, column, y - radius, y + radius + 1)
  }

  unfold model.pixels_of(scan, radius, x - radius, x + radius + 1, y)
}

proof fn medians_are_sorted_windows(output: [u8], scan: Scan, radius: Int) {
  require scan.stride == scan.width, 0 <= radius <= max_radius
  require every y in 0..scan.height {
    every x in 0..scan.width {
      output.get(y * scan.width + x) == model.median(scan, radius, x, y)
    }
  }

  claim is_filtered(output, scan.pixels, scan.width, scan.height, radius)

  prove every y in 0..scan.height {
    every x in 0..scan.width {
      values = window(scan.pixels, scan.width, scan.height, radius, x, y)
      0 < values.size < 1 << 32
        and model.median(scan, radius, x, y) == values.sorted()[values.size / 2]
    }
  } by {
    windows_agree(scan, radius, x, y)
    model.span_counts(scan, radius, 0, x - radius, x + radius + 1, y)
  }
}

spec fn Request.medians(self) -> List<u8> {
  opaque

  require @width > 0
  claim result.size == @pixels.size

  range_list(0, @pixels.size).map(i => @median(i % @width, i / @width))
}

spec fn is_job_for(job: Job, request: Request) -> Bool {
  job.pixels == request.pixels
    and job.mask == request.mask
    and job.width == request.width
    and job.height == request.height
    and job.dark_threshold == request.dark_threshold
    and job.light_threshold == request.light_threshold
    and job.margin == request.margin
    and job.proof_medians.size == job.pixels.size
    and is_filtered(
      job.proof_medians, request.pixels, request.width, request.height, request.radius,
    )
}

spec fn is_done(job: Job, output: [u8], record: [u8]) -> Bool {
  size = job.pixels.size
  job.proof_medians.size == size
    and output.size == size
    and record.size == size
    and every i in 0..output.size {
      record[i] == job.mark_at(i % job.width, i / job.width)
        and output[i] == if record[i] == 0 { job.pixels[i] } else { job.proof_medians[i] }
    }
}

proof fn margins_agree(job: Job, request: Request, x: Int, y: Int) {
  require is_job_for(job, request)
  claim job.is_near_blemish(x, y) == request.is_near_blemish(x, y)

  prove every u in 0..job.width {
    every v in 0..job.height { job.is_blemish(u, v) == request.is_blemish(u, v) }
  }
}

proof fn job_meets_request(job: Job, request: Request, output: [u8], record: [u8]) {
  require is_job_for(job, request), is_done(job, output, record)
  claim request.is_retouched(output)

  prove every y in 0..request.height {
    every x in 0..request.width {
      is_replaced = not request.is_protected(x, y) and request.is_near_blemish(x, y)
      output.get(y * request.width + x)
        == if is_replaced { request.median(x, y) } else { request.grey(x, y) }
    }
  } by {
    margins_agree(job, request, x, y)
  }
}

proof fn job_does_no_harm(job: Job, output: [u8], record: [u8]) {
  require is_done(job, output, record)
  claim is_recorded(job.pixels, output, record, record.count(mark => mark != 0))
  claim is_mask_obeyed(job.pixels, output, job.mask)
  claim if job.dark_threshold == 255 and job.light_threshold == 255 { output == job.pixels }
}

proof fn medians_are_true(job: Job, request: Request) {
  require job.pixels == request.pixels, job.width == request.width, job.height == request.height
  require 0 <= request.radius <= max_radius, job.proof_medians == request.medians()
  claim job.has_medians(request.radius)
  claim is_filtered(
    job.proof_medians, request.pixels, request.width, request.height, request.radius,
  )

  scan = Scan(job.pixels, job.width, job.height)
  prove every y in 0..job.height {
    every x in 0..job.width {
      job.proof_medians.get(y * job.width + x) == model.median(scan, request.radius, x, y)
    }
  } by {
    i = y * job.width + x
    prove 0 <= i < job.pixels.size and i % job.width == x and i / job.width == y
    prove job.proof_medians.get(i) == request.median(x, y)
    windows_agree(scan, request.radius, x, y)
    model.span_counts(scan, request.radius, 0, x - request.radius, x + request.radius + 1, y)
  }

  medians_are_sorted_windows(job.proof_medians, scan, request.radius)
}

proof fn counts_agree(job: Job, request: Request) {
  require is_job_for(job, request)
  claim job.changes_in(0, job.pixels.size) == request.change_count()

  prove every i in 0..job.pixels.size {
    (job.mark_at(i % job.width, i / job.width) != 0)
      == request.is_changed(i % job.width, i / job.width)
  } by {
    (x, y) = (i % job.width, i / job.width)
    prove 0 <= x < job.width and 0 <= y < job.height and y * job.width + x == i
    margins_agree(job, request, x, y)
  }
}

proof fn changes_are_counted(job: Job, output: [u8], record: [u8]) {
  require is_done(job, output, record)
  claim range_list(0, job.pixels.size).count(i => output.get(i) != job.pixels.get(i))
    == job.changes_in(0, job.pixels.size)

  prove every i in 0..job.pixels.size {
    (job.mark_at(i % job.width, i / job.width) != 0) == (output.get(i) != job.pixels.get(i))
  }
}
