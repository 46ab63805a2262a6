// What the author is told about a search. Each answer is a headline, and then its detail.
import ./inquiry { Answer, Doubt, Seeker }
import ./trick { Bypass, Shortcut, Sought }

pub fn progress(seeker: Seeker) -> Text {
  target: Text = match seeker {
    :shortcut(search) => "a way with fewer {search.open_measure()}"
    :bypass(_) => "a bypass"
  }

  "Looking for {target}: {seeker.layouts_seen().with_commas()} positions so far"
}

pub fn stopped(sought: Sought) -> Text { "The search was stopped. There may still be a {sought}." }

pub fn verdict(answer: Answer) -> Text {
  // A search that stops early says why, and rules out no more than it has tried.
  claim match answer {
    :ran_out(:time, :shortcut) =>
      result == "The search ran out of time. There may still be a shortcut."
    :ran_out(:time, :fewer_moves) =>
      result == "The search ran out of time. No way has fewer pushes, but one may have fewer moves."
    :ran_out(:time, :bypass) => result == "The search ran out of time. There may still be a bypass."
    :ran_out(:time, :shorter_bypass) =>
      result == "The search ran out of time. There may be a shorter bypass than this one."
    :ran_out(:memory, :shortcut) =>
      result == "The search ran out of memory. There may still be a shortcut."
    :ran_out(:memory, :fewer_moves) => result
      == "The search ran out of memory. No way has fewer pushes, but one may have fewer moves."
    :ran_out(:memory, :bypass) =>
      result == "The search ran out of memory. There may still be a bypass."
    :good_news(news) if news.ruled_out is :shortcut =>
      result == "Your solution is the shortest. No way has fewer pushes, or as many in fewer moves."
    :good_news(_) => result == "Your trick holds. Every solution makes every marked push."
    else => result.starts_with(headline(answer))
  }

  "{headline(answer)} {detail(answer)}"
}

spec fn rules_out(answer: Answer, sought: Sought) -> Bool {
  answer is :good_news(news) and news.ruled_out == sought
}

fn headline(answer: Answer) -> Str {
  claim (result == "Your solution is the shortest.") == rules_out(answer, :shortcut)
  claim (result == "Your trick holds.") == rules_out(answer, :bypass)
  claim (result == "The search ran out of time.") == (answer is :ran_out(:time, _))

  match answer {
    :shortcut(_) => "There's a shortcut!"
    :bypass(_, _) => "There's a bypass!"
    :good_news(news) => match news.ruled_out {
      :shortcut => "Your solution is the shortest."
      :bypass => "Your trick holds."
    }
    :ran_out(:time, _) => "The search ran out of time."
    :ran_out(:memory, _) => "The search ran out of memory."
  }
}

fn detail(answer: Answer) -> Text {
  match answer {
    :shortcut(shortcut) => describe_shortcut(shortcut)
    :bypass(bypass, _) => describe_bypass(bypass)
    :good_news(news) => match news.ruled_out {
      :shortcut => "No way has fewer pushes, or as many in fewer moves."
      :bypass => "Every solution makes every marked push."
    }
    :ran_out(_, doubt) => describe_doubt(doubt)
  }
}

fn describe_shortcut(shortcut: Shortcut) -> Text {
  score = shortcut.puzzle.score()
  meaning: Text = match shortcut.fate {
    :kept => "It keeps your trick."
    :skipped(step) => "It skips step {step}."
    :no_trick if score.pushes < shortcut.yours.pushes => "It may bypass your trick."
    :no_trick => "It saves walking, but nothing saves a push."
  }

  "It takes {score}, and yours takes {shortcut.yours}. {meaning}"
}

fn describe_bypass(bypass: Bypass) -> Text {
  advice = if bypass.dots.is_empty() {
    "It uses only squares that you use."
  } else {
    "A wall on a dotted square would stop it."
  }

  "It takes {bypass.puzzle.score()}, and skips step {bypass.skipped_step}. {advice}"
}

table describe_doubt(doubt: Doubt) -> Str {
  :shortcut       => "There may still be a shortcut."
  :fewer_moves    => "No way has fewer pushes, but one may have fewer moves."
  :bypass         => "There may still be a bypass."
  :shorter_bypass => "There may be a shorter bypass than this one."
}
