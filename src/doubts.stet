// Gives rows the reporter's answers, and counts the questions that are still open.
import ./answers { Answers }
import ./columns { Columns }
import ./judge { Verdict }
import ./output { follows_answer, question_of }
import ./questions { Tally }
import ./records { Record }
import ./tag { Tag }
import ./words

pub type Doubts {
  pub readonly answers: Answers,
  pub readonly tally: Tally?,  // With none, questions aren't counted.
}

pub fn Doubts.new(take answers: Answers, counts_questions: Bool) -> Doubts {
  Doubts { answers, tally: if counts_questions { Tally() } else { none } }
}

// If the row asks a question, this gives it the answer, or else counts it under that question. The
// trail never hears of it, so an answer changes nothing for the row's neighbors.
pub fn Doubts.settle(
  edit self,
  record: Record,
  layout: Columns,
  verdict: Verdict,
  take unanswered: Tag,
) -> Tag {
  claim follows_answer(result, old unanswered, record, verdict, layout, @answers)
  claim identical(self, Doubts { ..old self, tally: @tally })

  // A row is counted once, under the question whose answer would have reached it.
  spec asked = question_of(record, verdict, old unanswered, layout)
  claim Tally.add.calls.size
    == if old @tally is not none and asked is some(one) and @answers.get(one) is none {
      1
    } else {
      0
    }

  claim before Tally.add(_, counted, _, _) { asked == counted }

  if @answers.is_empty() and @tally is none { return unanswered }
  :contested(decided, _, _) = verdict else return unanswered
  town = town_field(record, layout)
  question = questions.asked_by(town, decided.facts.scope, unanswered) else return unanswered
  match @answers.get(question) {
    some(:place(place)) => unanswered.answered_with(place, decided.facts)
    some(:no_place) => Tag.remark("answered: none")
    none => {
      if edit @tally is some(tally) { tally.add(question, town, unanswered) }
      unanswered
    }
  }
}

pub fn town_field(record: Record, layout: Columns) -> Text {
  words.decode(record.value(layout.position(:town) else panic("every table has a town column")))
}
