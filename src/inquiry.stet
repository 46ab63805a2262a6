// The life of a search, from its start to its answer, which is the same for shortcuts and bypasses.
import ./bypass { Hunt }
import ./draft { Edit }
import ./good_news { GoodNews }
import ./puzzle { Puzzle }
import ./recording { Recording }
import ./search { Limits, Resource, Search, is_unbeaten }
import ./trick { Bypass, Shortcut, Sought }

pub type Inquiry = unasked | running(Seeker, started: Duration) | answered(Answer)

pub type Seeker = shortcut(Search) | bypass(Hunt)

// A bypass is late if the time ran out before it could be shown.
pub type Answer =
  | shortcut(Shortcut)
  | bypass(Bypass, is_late: Bool)
  | good_news(GoodNews)
  | ran_out(Resource, Doubt)

// What there may still be, once a search has run out.
pub type Doubt = shortcut | fewer_moves | bypass | shorter_bypass

// In these, `made` is the recording's puzzle.
pub spec fn Inquiry.is_true_of(self, made: Puzzle, walk: Recording) -> Bool {
  match self {
    :unasked => true
    :running(seeker, _) => seeker.is_working_on(made)
    :answered(answer) => answer.is_true_of(made, walk)
  }
}

pub spec fn Answer.is_true_of(self, made: Puzzle, walk: Recording) -> Bool {
  match self {
    :shortcut(shortcut) => shortcut.is_true_of(made, walk)
    :bypass(bypass, _) => bypass.is_true_of(made, walk)
    :good_news(news) => news.is_true_of(made, walk)
    :ran_out(_, doubt) => doubt is not :fewer_moves or is_unbeaten(made, :pushes, none)
  }
}

pub spec fn Seeker.is_working_on(self, made: Puzzle) -> Bool {
  match self {
    :shortcut(search) =>
      identical(search.puzzle, made) and search.banned is none and search.has_missed_nothing()
    :bypass(hunt) => identical(hunt.puzzle, made)
  }
}

// Returns whether the answer is sure to be true after this edit. No search outlasts one.
pub fn Inquiry.outlasts(self, change: Edit) -> Bool {
  self is :answered(:good_news(news)) and news.outlasts(change)
}

pub fn Seeker.new(sought: Sought, made: Puzzle, limits: Limits) -> Seeker {
  claim result.is_working_on(made) and result.sought() == sought and result.limits() == limits

  match sought {
    :shortcut => :shortcut(Search(made, limits))
    :bypass => :bypass(Hunt(made, limits))
  }
}

pub fn Seeker.sought(self) -> Sought {
  match self {
    :shortcut(_) => :shortcut
    :bypass(_) => :bypass
  }
}

pub fn Seeker.puzzle(self) -> read Puzzle {
  match self {
    :shortcut(search) => search.puzzle
    :bypass(hunt) => hunt.puzzle
  }
}

pub fn Seeker.limits(self) -> Limits {
  match self {
    :shortcut(search) => search.limits
    :bypass(hunt) => hunt.limits
  }
}

pub fn Seeker.layouts_seen(self) -> Int {
  match self {
    :shortcut(search) => search.layouts_seen()
    :bypass(hunt) => hunt.layouts_seen()
  }
}

// Does one slice of the work, and returns none if there's more to do. `elapsed` is the time since
// the search began, and `walk` is the recording whose puzzle it's searching.
pub fn Seeker.advance(edit self, elapsed: Duration, walk: Recording) -> Answer? {
  proved require @is_working_on(@puzzle()) and walk.leads_to(@puzzle())
  claim match result {
    some(answer) => answer.is_true_of((old self).puzzle(), walk)
    none => @is_working_on((old self).puzzle())
  }

  outcome = try match edit self {
    :shortcut(search) => search.advance(elapsed)
    :bypass(hunt) => hunt.advance(elapsed)
  }

  match take outcome {
    :found(found) => match @sought() {
      :shortcut => :shortcut(Shortcut.of(found, @puzzle(), walk))
      :bypass => :bypass(Bypass.of(found, @puzzle(), walk), elapsed >= @limits().time)
    }
    :ruled_out => :good_news(GoodNews.of(@sought(), @puzzle(), walk))
    :ran_out(resource) => :ran_out(resource, @doubt())
  }
}

fn Seeker.doubt(self) -> Doubt {
  match self {
    :shortcut(search) => if search.open_measure() is :moves { :fewer_moves } else { :shortcut }
    :bypass(_) => :bypass
  }
}
