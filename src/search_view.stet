// Shows how a search is going, or its answer.
import extra/term_ui as ui
import ./inquiry { Answer, Seeker }
import ./widgets
import ./wording

pub fn progress(seeker: Seeker) { ui.spinner(title: wording.progress(seeker)) }

pub fn report(answer: Answer) {
  style = if answer is :good_news(_) { widgets.good } else { widgets.caution }
  ui.text(wording.verdict(answer), style: style)
}
