// The guard and the choices about a line, against a plain model over random steps.
import exec { ScriptStep }
import random
import extra/tui
import server/scenarios
import /src/protocol
import ./helpers/clients { clear_line, ctrl_c }
import ./helpers/probe { member }
import ./helpers/session { program_input, set_echo, wait, with_options }

with scenarios

table Typing  | event: tui.Event         | sent: Str {
  letter      | :key(:char('a'), :plain) | "a"
  accent      | :key(:char('é'), :plain) | "é"
  paste       | :paste("p q")            | "p q"
  pasted_line | :paste("p\n")            | "p\r"
  backspace   | :key(:backspace, :plain) | "\u{7f}"
  ctrl_u      | :key(:char('u'), :ctrl)  | "\u{15}"
  ctrl_l      | :key(:char('l'), :ctrl)  | "\u{c}"
  ctrl_c      | :key(:char('c'), :ctrl)  | "\u{3}"
  enter       | :key(:enter, :plain)     | "\r"
  up          | :key(:up, :plain)        | "\u{1b}[A"
}

// README.md's rules about half-typed lines, as plainly as they can be put. It shares no code with
// the server, so that one slip can't change both.
data LineModel {
  owner: Text? = none,
  typed: List<Typing> = [],  // This is all that the open line has had.
  was_hidden: Bool = false,
  kept: Map<Text, List<Typing>> = Map(),
  is_alternate: Bool = false,
  is_hiding: Bool = false,
  sent: Text = "",
}

fn known_text(typed: [Typing]) -> Text? {
  var text = ""
  for typing in typed {
    match typing {
      :letter | :accent | :paste => text.add(typing.sent)
      :backspace => _ = text.pop()
      :ctrl_u => text = ""
      else => return none
    }
  }

  text
}

fn LineModel.is_guarded(self, name: Str) -> Bool {
  @owner is some(owner) and owner != name and not @is_alternate
}

fn LineModel.close(edit self) {
  @owner = none
  @typed = []
  @was_hidden = false
}

fn LineModel.set_aside(edit self) {
  if @owner is some(owner) and known_text(@typed) is not none and not @was_hidden {
    @kept[owner] = @typed
  }

  @close()
}

// Returns whether the key or paste went through.
fn LineModel.type_in(edit self, name: Str, typing: Typing) -> Bool {
  if @is_guarded(name) {
    if typing is not :ctrl_c { return false }
    @set_aside()
  }

  @sent.add(typing.sent)
  if typing is :ctrl_l and @owner is none { return true }
  @owner = name
  @typed.push(typing)
  @was_hidden = @was_hidden or @is_hiding
  if typing is :enter | :ctrl_c or known_text(@typed) == "" { @close() }
  true
}

// Returns whether the choice was carried out.
fn LineModel.choose(edit self, name: Str, choice: protocol.Choice) -> Bool {
  match choice {
    :continue_line if @is_guarded(name) => @owner = name
    :set_aside if @is_guarded(name) and known_text(@typed) is not none => {
      @sent.add(clear_line)
      @set_aside()
    }
    :bring_back if @owner is none and not @is_alternate and @kept.has(name) => {
      @owner = name
      @typed = @kept.swap_remove(name) else panic("it's kept")
      @was_hidden = @is_hiding
      @sent.add(known_text(@typed) else panic("only a known text is kept"))
    }
    else => return false
  }

  true
}

type Interlude = nothing | pass | switch_screens | toggle_echo

// The holder makes a choice, sends two keys together, and then something else may happen.
data Round { choice: protocol.Choice?, first: Typing, second: Typing?, interlude: Interlude }

// Each round takes a second, and the program switches screens halfway through one.
fn script_for(rounds: [Round]) -> List<ScriptStep> {
  var steps: List<ScriptStep> = [:sleep(1.4s)], is_alternate = false
  for round in rounds {
    if round.interlude is :switch_screens {
      is_alternate = not is_alternate
      steps.push(:stdout(if is_alternate { "\u{1b}[?1049h" } else { "\u{1b}[?1049l" }))
    }

    steps.push(:sleep(1s))
  }

  steps + [:read_to_end]
}

// Known lines and passes have to be common, or few lines would be kept and brought back.
fn random_round(edit rng: random.Rng) -> Round {
  typings: List<Typing> = Typing.all + [:letter, :accent, :paste, :backspace, :enter]
  interludes: List<Interlude> = [:nothing, :nothing, :pass, :pass, :pass, :toggle_echo]
  Round {
    choice: protocol.Choice.all.get(rng.below(4)),
    first: typings[rng.below(typings.size)],
    second: typings.get(rng.below(typings.size * 3)),
    interlude: if rng.below(12) == 0 { :switch_screens } else { interludes[rng.below(6)] },
  }
}

test "the server treats lines as a plain model does" {
  set_time_limit(120s)
  var rng = random.new(each(0..8)), rounds = List<Round>()
  for _ in 0..250 { rounds.push(random_round(edit rng)) }
  with_options("--turn 24h", script_for(rounds), _ => {
    started_at = Clock.monotonic()
    var people = [member("ann"), member("bob")], model = LineModel {}, turn = 1
    for index, round in rounds {
      wait(started_at + (index + 1) * 1s - Clock.monotonic())
      name = if turn % 2 == 1 { "ann" } else { "bob" }
      edit holder = people[(turn - 1) % 2]
      holder.refusals.clear()
      var refusals = 0
      if round.choice is some(choice) {
        holder.say(:choose(turn, choice))
        if not model.choose(name, choice) { refusals += 1 }
      }

      burst: List<Typing> = if round.second is some(second) {
        [round.first, second]
      } else {
        [round.first]
      }

      holder.say(:keys(turn, burst.map(typing => typing.event)))
      var is_refused = false
      for typing in burst {
        if not model.type_in(name, typing) { is_refused = true }
      }

      holder.listen()
      expect holder.status.open_line?.owner == model.owner
      expect holder.refusals.has(:guarded) == is_refused
      expect holder.refusals.count(refusal => refusal != :guarded) == refusals
      match round.interlude {
        :nothing => {}
        :pass => {
          holder.say(:pass(turn))
          turn += 1
        }
        :switch_screens => {
          model.is_alternate = not model.is_alternate
          model.close()
        }
        :toggle_echo => {
          model.is_hiding = not model.is_hiding
          set_echo(not model.is_hiding)
        }
      }
    }

    wait(2s)
    expect program_input() == model.sent
  })
}
