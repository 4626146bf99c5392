// Reporting a track: one question at a time, and then a last look before it's sent.
import calls
import icons { Icon }
import locale
import storage
import ../../share/answers { Answers, MinutesAgo, Species }
import ../../src/reports
import ./footprints { Footprint, WanderingTrack }
import ./layout { Shell }
import ./questions { HeadingPicker, MarkerPicker, PrintsPicker, SpeciesPicker }
import ./report_draft { Question, ReportDraft }

// The answers stay on the device until they're sent, since a cold phone may close the page.
live saved = storage.slot("report-draft", ReportDraft {})

// The question to show in place of the first that has no answer.
var held_question: Question? = none

// The question stays for a moment, so that the walker sees what they chose, and so that a glove's
// second tap doesn't answer the next one.
action answer(question: Question, answered: ReportDraft) {
  restart if running

  var draft = copy answered
  if draft.answers() is not none and draft.finished_at is none { draft.finished_at = Clock.now() }
  @saved.set(draft)
  @held_question = question
  await sleep(400ms)
  @held_question = none
  Window.scroll_to("report")
  Window.focus("question")
}

fn start_over() {
  answer.stop()
  @saved.set(ReportDraft {})
  @held_question = none
}

view ReportScreen() at "/report" in Shell {
  live draft = @saved.value
  live current = if @held_question is none { @draft.first_unanswered() } else { @held_question }
  var just_sent: Species? = none

  <title>"Report a track"</title>
  <main id="report" class="report">
    if @just_sent is some(species) {
      <Thanks species={species} on.again={@just_sent = none}/>
    } else {
      <Progress draft={@draft} current={@current}/>
      if @current is some(question) {
        <Ask question={question} draft={@draft}/>
      } else if @draft.answers() is some(given) and @draft.seen_at() is some(seen_at) {
        <LastLook given={given} seen_at={seen_at} on.sent={@just_sent = value}/>
      }
    }
  </main>
}

// The answers so far. Pressing one goes back to its question.
view Progress(draft: ReportDraft, current: Question?) {
  <ol class="progress">
    for question in Question.all {
      given = draft.answer_to(question)
      <li>
        <button
          aria-label="{question.label}: {given else "not answered"}"
          aria-current={if current == question { "step" }}
          disabled={given is none and draft.first_unanswered() != question}
          on.click={
            answer.stop()
            @held_question = question
          }
        >
          <small>{question.label}</small>
          <b>{given else "–"}</b>
        </button>
      </li>
    }
  </ol>
}

view Ask(question: Question, draft: ReportDraft) {
  <hgroup><h1 id="question" tabindex="-1">{question.title}</h1><p>{question.hint}</p></hgroup>
  match question {
    :marker => <MarkerPicker
      chosen={draft.marker}
      on.pick={answer(question, ReportDraft { ..draft, marker: value })}
    />
    :species => <SpeciesPicker
      chosen={draft.species}
      on.pick={answer(question, ReportDraft { ..draft, species: value })}
    />
    :heading => <HeadingPicker
      marker={draft.marker else :trailhead}
      chosen={draft.heading}
      on.pick={answer(question, ReportDraft { ..draft, heading: value })}
    />
    :prints => <PrintsPicker
      species={draft.species else :unknown}
      chosen={draft.prints}
      on.pick={answer(question, ReportDraft { ..draft, prints: value })}
    />
  }
}

view LastLook(given: Answers, seen_at: Moment, on.sent: Species) {
  fn send() {
    minutes_ago = MinutesAgo.of(max(0, (Clock.now() - seen_at).ms() / 60_000))
      else fail calls.invalid("That was over a week ago, which is too long ago to report.")
    draft_id = @saved.value.finished_at?.ms() else 0
    await Server.reports.send(given, minutes_ago, draft_id) catch error {
      if error.kind is not (:unreachable | :uncertain) { fail error }
      fail calls.invalid("There's no signal. Your answers are kept here, so send them again later.")
    }

    await on.sent(given.species)
    start_over()
  }

  <h1 id="question" tabindex="-1">"Ready to send?"</h1>
  <div class="card summary">
    <Footprint species={given.species}/>
    <div><h2>{given.title()}</h2><p>{given.details()}</p></div>
  </div>
  <WhenSeen seen_at={seen_at}/>
  <form on.submit={await send()}>
    <button class="primary big"><Icon name={icons.send}/>"Send report"</button>
    <button type="button" class="ghost big" on.click={start_over()}>"Start over"</button>
  </form>
}

view WhenSeen(seen_at: Moment) {
  <div class="card when">
    <button
      class="big"
      aria-label="An hour earlier"
      on.click={@saved.change(it => it.hours_earlier += 1)}
    >
      "−1 h"
    </button>
    <p role="status">
      <small class="muted">"Seen on {locale.moment_date(seen_at, :month_and_day)} at "</small>
      <b>{locale.moment_time(seen_at)}</b>
    </p>
    <button
      class="big"
      aria-label="An hour later"
      disabled={@saved.value.hours_earlier <= 0}
      on.click={@saved.change(it => it.hours_earlier -= 1)}
    >
      "+1 h"
    </button>
  </div>
}

view Thanks(species: Species, on.again) {
  <div class="thanks">
    <WanderingTrack species={if species is :unknown { :lynx } else { species }}/>
    <h1 tabindex="-1" autofocus>"Thank you"</h1>
    <p>
      "The ranger has your report. Please don't follow the track, since a startled animal burns energy that it needs for the winter."
    </p>
  </div>
  <button class="primary big" on.click={on.again()}>"Report another track"</button>
  <a class="button big" href="/my-reports">"See my reports"</a>
}
