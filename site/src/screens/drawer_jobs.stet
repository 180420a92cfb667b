// The Drawer screen, which has the two sides of a move, and a recount.
import ../rules/shift { Shift }
import ./moving_cash { MovingCash }
import ./recounting { Recounting }

table Job  | label: Str {
  put_in   | "Put in"
  take_out | "Take out"
  recount  | "Recount"
}

pub view DrawerJobs(shift: Shift) {
  var side = if moving_cash.coming_out.is_empty() { Job.put_in } else { Job.take_out }

  fn choose(job: Job) {
    if job is :recount {
      recounting.show()
    } else {
      recounting.hide()
      @side = job
    }

    // The buttons are drawn afresh between a move and a recount.
    Window.focus("job-{job.name}")
  }

  if recounting.is_shown {
    <Recounting held={shift.drawer}><Jobs chosen={:recount} on.choose={choose(value)}/></Recounting>
  } else {
    <MovingCash shift={shift} is_taking_out={@side is :take_out}>
      <Jobs chosen={@side} on.choose={choose(value)}/>
    </MovingCash>
  }
}

view Jobs(chosen: Job, on.choose: Job) {
  <div class="segmented">
    for job in Job.all {
      <button id="job-{job.name}" aria-pressed={job == chosen} on.click={on.choose(job)}>
        {job.label}
      </button>
    }
  </div>
}
