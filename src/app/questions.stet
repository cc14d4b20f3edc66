// Removals, and the questions that come before anything destroys the user's work.
part of app

pub type Removal = state(Size) | sample(Size) | charge(Size)

// Something that would destroy the user's work, and so waits for a yes.
pub type Question = remove(Removal) | replace_report(file: Text)

// Removes a tax, or one of a charge's lines. The charge itself would go with its last line, so
// then it only asks.
pub fn App.remove(edit self) {
  claim if succeeds { @can_undo_to(old self) }
  claim if succeeds and old @cursor is some(spot) {
    lines = (old self).lines()
    entry = lines[spot.line].entry
    if entry is :charge(name) and lines.count(line => line.entry == entry) == 1 {
      @book == old @book and @question == :remove(:charge(@book.find_charge(name)))
    } else {
      @is_rearranged_from(old self) and @question == old @question
    }
  }

  spot = @cursor else fail Unfit.needs_line
  name = match @lines()[spot.line].entry {
    :taxes(taxes) =>
      return @rearrange(edits.remove(@outline(), spot), "Removed {taxes[spot.tax].name}.")
    :charge(name) => name
  }

  if @lines().count(line => line.is_charge(name)) > 1 {
    return @rearrange(edits.remove(@outline(), spot), "Removed one of the lines for {name}.")
  }

  @ask_to_remove(:charge(@book.find_charge(name)))
}

// Whether this has gone, and no other state, sample invoice or charge has.
spec fn is_all_that_went(removal: Removal, before: Workbook, after: Workbook) -> Bool {
  match removal {
    :state(at) => after.states == before.states.without(at) and after.has_invoices_of(before)
    :sample(at) => after.samples == before.samples.without(at)
      and after.states == before.states
      and after.charges.size == before.charges.size
    :charge(at) => after.charges == before.charges.without(at)
      and after.samples == before.samples
      and after.states.size == before.states.size
  }
}

// This is private so that a key can only reach it through a question.
fn App.carry_out(edit self, removal: Removal) {
  match removal {
    :state(at) => {
      @commit(@book.without_state(at), "Removed {@book.states[at].name}. Press u to undo.")
      @state = min(@state, @book.states.size - 1)
      @cursor = none
    }
    :sample(at) => {
      @commit(@book.without_sample(at), "Removed {@book.samples[at]}. Press u to undo.")
      @sample = min(@sample, @book.samples.size - 1)
    }
    :charge(at) => {
      row = @cursor_row()
      @commit(
        @book.without_charge(at),
        "Removed {@book.charges[at].name} from every state and invoice. Press u to undo.",
      )
      @cursor = @rows()[row - 1]
    }
  }
}

// The removal is tried on a copy first, so that one that would be refused is refused at once.
pub fn App.ask_to_remove(edit self, removal: Removal) {
  claim if succeeds {
    identical(self, App { ..old self, question: :remove(removal), notice: :quiet })
  }

  var trial = copy self
  trial.carry_out(removal)
  @ask(:remove(removal))
}

pub fn App.ask(edit self, question: Question) {
  claim identical(self, App { ..old self, question, notice: :quiet })

  @question = question
  @notice = :quiet
}

pub fn App.decline(edit self) {
  claim identical(self, App { ..old self, question: none })

  @question = none
}

// Does what the open question asks about.
pub fn App.agree(edit self) {
  claim if succeeds { @can_undo_to(old self) }
  claim if old @question is some(:remove(removal)) {
    if succeeds { is_all_that_went(removal, (old @book).value, @book.value) }
  } else {
    @book == old @book
  }

  claim @report_request == old @report_request or old @question is some(:replace_report(_))

  question = @question.take() else return
  match question {
    :remove(removal) => @carry_out(removal)
    :replace_report(_) => @report_request = :agreed
  }
}
