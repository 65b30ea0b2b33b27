// The state of play, and everything that the player can do to it.
import ./batch { Batch }
import ./frames { Frames }
import ./round { Round }
import ./saved
import ./scheduler { schedule }
import ./shuffles { Shuffles }
import ./sound
import ./stopwatch { Stopwatch }
import ./weddings { Wedding }

pub type Phase = ready | sorting | paused | resuming | finished

// What a mouse or a finger can press on.
pub type Surface = lever | chutes

// The lever is held for as long as any key or pointer has a grip on it.
pub type Grip = key(Text) | pointer(Surface, id: Int)

pub var wedding = Wedding.elopement
pub var current = Round(fresh_batch(Wedding.elopement))
pub var phase = Phase.ready
pub var countdown = 0
pub var is_demo = false  // In a demo, the page plays the perfect run by itself.
var watch = Stopwatch()
var grips = Set<Grip>()

// The chutes that are drawn are the ones that are played.
tested claim @current.batch.tangle == @wedding.layout().tangle

// The lever is the player's own, except in the course of a demo.
tested claim (@is_demo and @phase is :sorting | :paused | :resuming)
  or @current.is_held == not @grips.is_empty()

// A batch starts from the beginning, and nobody is seated until it's over.
tested claim if @phase == :ready { @current.now == 0 }
tested claim if @phase == :finished { @current.is_over() }

pub live is_held = @current.is_held
pub live is_express_open = @current.is_express_open()
pub live is_running = @phase is :sorting | :resuming

// Throwing away the player's batch takes a pause first, so that a stray tap can't do it.
pub live is_batch_locked = @is_running and not @is_demo

fn fresh_batch(chosen: Wedding) -> Batch { schedule(chosen, Shuffles.pick()) }

// Puts a batch in the chutes, where it waits for `start`.
fn load(take batch: Batch) {
  @current = Round(batch)
  @watch = Stopwatch()
  @phase = :ready
  @is_demo = false
  follow_grips()
}

pub fn choose(chosen: Wedding) {
  @wedding = chosen
  load(fresh_batch(chosen))
}

pub fn rewind() { load(@current.batch) }

pub fn start() { @phase = :sorting }

pub fn start_demo() {
  rewind()
  @is_demo = true
  start()
}

pub fn pause() {
  if not @is_running or @current.is_over() { return }
  @phase = :paused
  @watch.stop()
}

pub fn resume() { @phase = :resuming }

// The round has been moved on to the time of this stamp.
spec fn has_caught_up(stamp: F64) -> Bool {
  any Round.advance(_, until) returned _ { Stopwatch.run_to(_, stamp) returned (until) }
}

// A key or a pointer takes hold of the lever, or lets it go.
pub fn set_grip(grip: Grip, is_gripping: Bool, stamp: F64) {
  claim before Round.set_lever(_, _) {
    old @phase != :sorting or old @is_demo or has_caught_up(stamp)
  }

  catch_up(stamp)
  if is_gripping { @grips.add(grip) } else { @grips.swap_remove(grip) }
  follow_grips()
}

fn follow_grips() {
  is_gripped = not @grips.is_empty()
  is_page_playing = @is_demo and @phase != :finished
  if is_page_playing or is_gripped == @current.is_held { return }
  @current.set_lever(is_gripped)
  sound.clack(is_gripped)
}

// This runs before each flip as well as for each frame, so that a flip between two frames comes too
// late for an envelope that arrived just before it.
fn catch_up(stamp: F64) {
  if @phase != :sorting { return }
  (delivered, astray) = (@current.delivered_count(), @current.astray_count())
  now = @watch.run_to(stamp)
  if @is_demo { @current.play_perfectly(now) } else { @current.advance(now) }

  if @current.delivered_count() > delivered { sound.chime(@current.delivered_count()) }
  if @current.astray_count() > astray { sound.honk() }
}

task sort {
  run while @phase == :sorting

  while not @current.is_over() {
    stamp = await Window.next_frame()
    if Frames.is_skipped() { continue }
    catch_up(stamp)
    @watch.note_frame()
  }

  if not @is_demo { saved.record(@wedding, @current.delivered_count()) }

  // Let the last landing be seen.
  await sleep(1s)
  @phase = :finished

  // The chutes are gone now, and can't report that a finger has left them.
  @grips.retain(grip => grip is not :pointer(:chutes, _))
  follow_grips()
}

// After a pause, the player needs a moment to get a hand back on the lever.
task count_in {
  run while @phase == :resuming

  for count in reverse 1..=3 {
    @countdown = count
    await sleep(600ms)
  }

  @phase = :sorting
}

// A key that's let go in another window is never reported.
task pause_when_away {
  loop {
    await Window.wait_for(["blur", "visibilitychange"])
    pause()
    @grips = Set<Grip>()
    follow_grips()
  }
}
