// Running a day over the player's arrangement. The whole day is scored and saved at once, and then
// played back, so that the score doesn't depend on the screen's frames and a reload can't lose it.
import ../rules/day { Day }
import ../rules/plot { Plot }
import ../rules/progress { Record }
import ../rules/sun { Hour, first_hour, last_hour }
import ./draft
import ./garden
import ./rivals
import ./saved

const milliseconds_an_hour = 450.0

// `total_before` is from the day before this one, if that was in the same plot. `best_before`
// is the plot's best day until this one.
pub data Trial { plot: Plot, day: Day, total_before: Int?, best_before: Record? }

var latest: Trial? = none

// The time of day, for as long as a day is playing.
pub var time: F64? = none

pub live is_running = @time is not none

// The day that's playing or was played last, if it was in this plot.
pub live current = if @latest?.plot == garden.plot { @latest } else { none }

// The figures stay up after a leaf has moved, but they no longer describe the plant.
pub live is_outdated = @current is some(trial) and trial.day.poses != draft.poses

// While a day plays, only the hours that have passed are counted.
pub live last_counted: Hour =
  (@time else F64(last_hour)).floor().to_int_clamped(first_hour, last_hour)

pub live score = @current.map(trial => trial.day.score_by(@last_counted))

pub fn start() {
  draft.settle()
  challenge = rivals.current else return
  played = day.run(garden.plot, draft.poses)
  total_before = @current.map(trial => trial.day.score.total)
  @latest = Trial { plot: garden.plot, day: played, total_before, best_before: garden.record }

  @time = F64(first_hour)
  saved.offer_record(garden.level, Record.of(played, challenge))
}

pub fn finish() { @time = none }

task play {
  run while @is_running

  var last_frame = await Window.next_frame()
  while @time is some(before) and before < F64(last_hour) {
    now = await Window.next_frame()

    // A hidden tab gets no frames, so a long gap counts as a short one.
    @time = min(before + min(now - last_frame, 250.0) / milliseconds_an_hour, F64(last_hour))
    last_frame = now
  }

  await sleep(300ms)
  finish()
}
