// What looks wrong in the transcription, with buttons that mend it.
import icons { Icon }
import ../ipa/problem { Fix, Problem, is_sure_lookalike }
import ../session

// More would slow the page, and the rest move up as these are mended.
const most_shown = 50

pub view ProblemList() {
  live problems = session.problems
  live sure_count = session.transcription.characters().count(is_sure_lookalike)

  <section
    class="problems"
    class.panel={not @problems.is_empty()}
    aria-label="Checks"
    tabindex="-1"
  >
    if @problems.is_empty() {
      if session.count > 0 {
        <p class="all-clear"><Icon name={icons.check}/>"No lookalikes or contradictory marks."</p>
      }
    } else {
      <header>
        <h2 class="eyebrow">"{@problems.size.with_noun("thing", "things")} to check"</h2>
        if @sure_count > 0 {
          <button
            class="primary small"
            data-tip="This leaves any that the page had to guess at."
            on.click={session.fix_lookalikes()}
          >
            "Fix {@sure_count.with_noun("lookalike", "lookalikes")}"
          </button>
        }
      </header>
      <ul>
        for i, problem in @problems[..min(most_shown, @problems.size)] key i {
          <Row problem={problem}/>
        }
        if @problems.size > most_shown {
          <li class="muted">
            "{@problems.size - most_shown} more will appear as these are mended."
          </li>
        }
      </ul>
    }
  </section>
}

view Row(problem: Problem) {
  <li class="problem">
    <span
      class="badge"
      class.danger={problem.severity == :contradiction}
      class.warning={problem.severity is :lookalike | :misplaced}
    >
      {problem.severity.label}
    </span>
    <p>
      <b class="title">
        {problem.title}
        if problem.positions.size > 1 { " ({problem.positions.size} times)" }
      </b>
      " "
      <span class="detail muted">{problem.detail}</span>
    </p>
    <div class="fixes">
      if session.transcription.sound_at(problem.positions[0]) is some(index) {
        <button
          class="ghost small"
          aria-label="Show {problem.title}"
          on.click={session.select(index)}
        >
          "Show"
        </button>
      }
      for i, fix in problem.fixes key i {
        <button class="small fix" on.click={press_fix(fix, event)}>{fix.label}</button>
      }
    </div>
  </li>
}

// A fix puts the next problem's button under the pointer, where a double click would press it too.
fn press_fix(fix: Fix, event: PointerEvent) {
  if event.click_count < 2 { session.fix(fix) }
}
