// Keeps the station's memory on disk. Each command is the whole of it, which is small, so a save
// that fails is made good by the next one.
import error
import io
import tasks
import server/mailbox
import server/state_machine
import ./station { Memory }

// The pumps wait for a save, so one that takes longer than this counts as failed.
const save_limit = 500ms

// How long an engine that has given up is left before it's started again.
const retry_interval = 5s

type Query = everything
data Done {}
data NoRefusal {}  // The engine wants a type for refusals, but a save is never refused.

shared port Engine = state_machine.Machine<Memory, Memory, Query, Done, NoRefusal, Memory>

type Request = load | save(Memory) | save_final(Memory)
type Reply = holds(Memory) | failed(error.Error)

// A write to a disk that has hung blocks its whole thread, and nothing can interrupt a wait for the
// engine. So the engine has a thread of its own, and this is the only way to reach it.
pub locked port Storage = mailbox.Mailbox<Request, Reply>

// Runs until the mailbox is closed. While the engine is down, each request gets its failure.
pub fn serve(folder: Path) {
  // **Rule 5.** A failure on this thread would cancel the controller, and so stop the pumps.
  claim succeeds

  var logged = ""
  loop {
    failure = run_engine(folder) else return
    if logged != "{failure}" { Log.line("the storage is down: {failure}") }
    logged = "{failure}"

    pause = tasks.within(retry_interval, () => answer_requests(_ => :failed(failure)))
    if pause is :whole(_) or tasks.is_canceled() { return }
  }
}

// Returns why the engine gave up, or none once the mailbox is closed.
fn run_engine(folder: Path) -> error.Error? {
  with Engine = state_machine.new() {
    state_machine.run(
      Engine,
      folder,
      () => Memory {},
      execute: (edit saved, memory) => {
        saved = memory
        Done {}
      },
      look_up: (saved, _) => saved,
      serve: () => answer_requests(request => answer(request, folder)),
    ) catch e {
      return e
    }
  }

  none
}

// Unlike `mailbox.serve`, this leaves the mailbox open when it's canceled.
fn answer_requests(reply_to: fn(Request) -> Reply) {
  while mailbox.receive(Storage) is some((ticket, request)) {
    Storage.reply(ticket, reply_to(request))
  }
}

fn answer(request: Request, folder: Path) -> Reply {
  // **Rule 7.** A save is only confirmed once the engine has logged that memory.
  claim if request is :save(memory) | :save_final(memory) and result is :holds(_) {
    state_machine.execute<Memory, Memory>(_, memory) returned _
  }

  // **Rule 1.**
  claim if request is :load and result is :holds(_) { use_up_rests returned result }

  match request {
    :load => {
      saved = state_machine.look_up(Engine, :everything) catch e { return :failed(e) }
      use_up_rests(saved, folder)
    }
    :save(memory) => write(memory)
    :save_final(memory) => write_final(memory, folder)
  }
}

// Saved rests only count while this empty file exists. They're false as soon as a pump starts, so
// a start has to cancel them, and a full disk can still remove a file.
fn marker(folder: Path) -> Path { "{folder}/orderly-shutdown" }

// Returns the memory to start with, having made sure that no later start can use its rests.
fn use_up_rests(saved: Memory, folder: Path) -> Reply {
  // **Rules 7 and 12.** Nothing is left out of it but rests that aren't marked.
  claim if result is :holds(loaded) {
    loaded == if io.exists(marker(folder)) returned true { saved } else { saved.without_rests() }
  }

  // **Rule 1.** Used or not, they've been canceled on the disk.
  claim if result is :holds(_) and saved != saved.without_rests() {
    io.remove(marker(folder), true) returned _ or write(saved.without_rests()) returned :holds(_)
  }

  if saved == saved.without_rests() { return :holds(saved) }
  is_marked = io.exists(marker(folder)) catch e { return :failed(e.error()) }
  io.remove(marker(folder)) catch e {
    if write(saved.without_rests()) is :failed(_) { return :failed(e.error()) }
  }

  :holds(if is_marked { saved } else { saved.without_rests() })
}

fn write_final(memory: Memory, folder: Path) -> Reply {
  // **Rule 1.** The marker never revives the rests of an earlier shutdown.
  claim before io.save(_, _, _) { write(memory) returned :holds(_) }

  reply = write(memory)
  if reply is :holds(_) {
    io.save(marker(folder), []) catch e { return :failed(e.error()) }
  }

  reply
}

fn write(memory: Memory) -> Reply {
  _ = state_machine.execute(Engine, memory) catch e {
    match e {
      error.Error(failure) => return :failed(failure)
      NoRefusal(_) => panic("a save is never refused")
    }
  }

  :holds(memory)
}

fn ask(request: Request) -> Memory {
  // **Rule 7.** No failure of the storage's is taken for an answer.
  claim if succeeds {
    mailbox.call<Request, Reply>(_, request) returned :holds(result)
  }

  match mailbox.call(Storage, request) {
    :holds(memory) => memory
    :failed(e) => fail e
  }
}

pub fn load() -> Memory {
  // **Rule 7.** Memory that can't be loaded is never replaced by a new station's.
  claim if succeeds { ask(:load) returned result }

  ask(:load)
}

// If this fails, the memory may still be saved.
pub fn save(memory: Memory) {
  claim if succeeds { ask(:save(memory)) returned _ }

  _ = tasks.limit_waits(save_limit, () => ask(:save(memory)))
}

// Saves the memory with its rests, for the next start. The pumps have stopped, so this can wait for
// a slow disk.
pub fn save_final(memory: Memory) {
  claim if succeeds { ask(:save_final(memory)) returned _ }

  _ = tasks.uncanceled(forever, () => ask(:save_final(memory)))
}
