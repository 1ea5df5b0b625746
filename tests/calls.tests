// Draws random calls, and makes them.
import overwrite { Batch, Choice, Device, Error, FileSystem }
import random
import ../src/model { Action, Files, Name, after }
import ../src/samples { pattern }

pub fn random_action(edit rng: random.Rng) -> Action {
  name = Name.all[rng.below(3)]
  match rng.below(20) {
    0 | 1 => :create(name)
    2 => if rng.below(3) == 0 { :remove(name) } else { :checkpoint }
    3 | 4 => :replace(name, rng.below(20_000))
    5 => :resize(name, rng.below(20_000))
    6..=8 => :write(name, rng.below(20_000), rng.below(20_000))
    9 | 10 => :write(name, 512 * rng.below(24), 512 * rng.below(9))
    else => :write(name, rng.below(6000), rng.below(200))
  }
}

pub fn run<D: Device>(edit system: FileSystem<D>, action: Action, seed: Int) -> Choice? {
  match action {
    :create(file) => system.create(file.name)
    :remove(file) => system.remove(file.name)
    :checkpoint => system.checkpoint()
    :write(file, offset, count) => return system.write(file.name, offset, pattern(count, seed))
    :replace(file, size) => return system.replace(file.name, pattern(size, seed))
    :resize(file, size) => return system.resize(file.name, size)
  }

  none
}

// It's an action that's made alone, or else the steps of a batch.
pub data Call { actions: List<Action>, is_batch: Bool }

// Few of a batch's steps are refused, or hardly any batch would be made.
pub fn random_call(edit rng: random.Rng, files: Files, has_batches: Bool) -> Call {
  if not has_batches or rng.below(3) == 0 {
    return Call { actions: [random_action(edit rng)], is_batch: false }
  }

  var actions = List<Action>(), next = files
  for _ in 0..rng.below(8) {
    action = if rng.below(8) == 0 {
      Action.remove(Name.all[rng.below(3)])
    } else {
      random_action(edit rng)
    }

    later = after(next, action, 0)
    if action is :checkpoint or (later is none and rng.below(20) > 0) { continue }
    actions.push(action)
    next = later else next
  }

  Call { actions, is_batch: true }
}

pub fn Call.make<D: Device>(self, edit system: FileSystem<D>, seed: Int) -> Choice? {
  if not @is_batch { return run(edit system, @actions[0], seed) }
  var batch = Batch()
  for index, action in @actions {
    match action {
      :create(file) => batch.create(file.name)
      :remove(file) => batch.remove(file.name)
      :write(file, offset, count) => batch.write(file.name, offset, pattern(count, seed + index))
      :replace(file, size) => batch.replace(file.name, pattern(size, seed + index))
      :resize(file, size) => batch.resize(file.name, size)
      :checkpoint => panic("a checkpoint isn't a step")
    }
  }

  system.submit(batch)
}

pub fn contents<D: Device>(edit system: FileSystem<D>) -> Files {
  var files = Files()
  for name in system.names() { files[name] = system.read(name) }
  files
}

pub type Answer = made(Choice?) | refused(Error)

pub fn answer_to<D: Device>(edit system: FileSystem<D>, call: Call, seed: Int) -> Answer {
  choice = call.make(edit system, seed) catch Error(reason) { return :refused(reason) }
  :made(choice)
}
