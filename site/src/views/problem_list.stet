// What looks wrong in the transcription or its reference, with buttons that mend it.
import icons { Icon }
import ../analysis { analysis }
import ../ipa/problem { Fix, Problem, is_sure_lookalike }
import ../session
import ../texts { Field }

// More would slow the page, and the rest move up as these are mended.
const most_shown = 50

// What tells the reference's list and its buttons from mine.
table whose(field: Field) -> Str {
  :mine      => ""
  :reference => " in the reference"
}

pub view ProblemList(source: analysis) {
  live problems = source.problems
  live sure_count = source.transcription.characters().count(is_sure_lookalike)

  field = source.field

  <section
    class="problems of-{field.name}"
    class.panel={not @problems.is_empty()}
    aria-label="Checks{whose(field)}"
    tabindex="-1"
  >
    if @problems.is_empty() {
      if not source.transcription.sounds.is_empty() {
        <p class="all-clear">
          <Icon name={icons.check}/>"No lookalikes or contradictory marks{whose(field)}."
        </p>
      }
    } else {
      <header>
        <h2 class="eyebrow">
          "{@problems.size.with_noun("thing", "things")} to check{whose(field)}"
        </h2>
        if @sure_count > 0 {
          <button
            class="primary small"
            data-tip="This leaves any that the page had to guess at."
            on.click={session.fix_lookalikes(source)}
          >
            "Fix {@sure_count.with_noun("lookalike", "lookalikes")}{whose(field)}"
          </button>
        }
      </header>
      <ul>
        for i, problem in @problems[..min(most_shown, @problems.size)] key i {
          <Row source={source} problem={problem}/>
        }
        if @problems.size > most_shown {
          <li class="muted">
            "{@problems.size - most_shown} more will appear as these are mended."
          </li>
        }
      </ul>
    }
  </section>
}

view Row(source: analysis, problem: Problem) {
  field = source.field

  <li class="problem">
    <span
      class="badge"
      class.danger={problem.severity == :contradiction}
      class.warning={problem.severity is :lookalike | :misplaced}
    >
      {problem.severity.label}
    </span>
    <p>
      <b class="title">
        {problem.title}
        if problem.positions.size > 1 { " ({problem.positions.size} times)" }
      </b>
      " "
      <span class="detail muted">{problem.detail}</span>
    </p>
    <div class="fixes">
      if field == :mine and source.transcription.sound_at(problem.positions[0]) is some(index) {
        <button
          class="ghost small"
          aria-label="Show {problem.title}"
          on.click={session.select(index)}
        >
          "Show"
        </button>
      }
      for i, fix in problem.fixes key i {
        <button
          class="small fix"
          aria-label="{fix.label}{whose(field)}"
          on.click={press_fix(source, fix, event)}
        >
          {fix.label}
        </button>
      }
    </div>
  </li>
}

// A fix puts the next problem's button under the pointer, where a double click would press it too.
fn press_fix(source: analysis, fix: Fix, event: PointerEvent) {
  if event.click_count < 2 { session.fix(source, fix) }
}
