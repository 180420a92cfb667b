// The Drawer screen. Only this file decides whether it shows a side of a move, or a recount.
import ../rules/shift { Shift }
import ./moving_cash { MovingCash }
import ./recounting { Recounting }

table Job  | label: Str {
  put_in   | "Put in"
  take_out | "Take out"
  recount  | "Recount"
}

// This outlasts a visit to another screen, and the side of a move doesn't.
var is_recount_chosen = false

pub view DrawerJobs(shift: Shift) {
  var is_taking_out = not moving_cash.coming_out.is_empty()

  // Once a recount is over, Drawer goes back to the move.
  live job: Job = if @is_recount_chosen and recounting.is_under_way {
    :recount
  } else if @is_taking_out {
    :take_out
  } else {
    :put_in
  }

  fn choose(next: Job) {
    @is_recount_chosen = next is :recount
    if next is :recount { recounting.begin_or_resume() } else { @is_taking_out = next is :take_out }

    // The buttons are drawn afresh between a move and a recount.
    Window.focus("job-{next.name}")
  }

  if @job is :recount {
    <Recounting held={shift.drawer}><Jobs chosen={@job} on.choose={choose(value)}/></Recounting>
  } else {
    <MovingCash shift={shift} is_taking_out={@is_taking_out}>
      <Jobs chosen={@job} on.choose={choose(value)}/>
    </MovingCash>
  }
}

view Jobs(chosen: Job, on.choose: Job) {
  <div class="segmented">
    for job in Job.all {
      <button id="job-{job.name}" aria-pressed={job == chosen} on.click={on.choose(job)}>
        {job.label}
      </button>
    }
  </div>
}
