// Decides whether a room is unresolved, and why.
import ./shapes { Doubt }
import ./survey { Survey }

pub table Reason    | sentence: Str {
  juts_conflict     | "its lengths disagree with its juts"
  too_few_triangles | "too few lengths divide it into triangles"
  too_many_to_try   | "there are too many possible shapes to try"
  lengths_conflict  | "its shape depends on which lengths are wrong"
  folds             | "its triangles fit together in more than one way"
  wobbles           | "the tape's tolerance leaves a corner loose"
  bent              | "its doors only fit if it's bent, and its lengths allow another shape"
}

// The text and the JSON both give a reason as its sentence.
Reason is Shown {
  fn text(self) -> Text { @sentence }
}

pub Reason is FromText {
  fn read(text: Str) -> Reason? { Reason.all.first_where(reason => reason.sentence == text) }
}

table reason_for(doubt: Doubt) -> Reason {
  :too_few_triangles => :too_few_triangles
  :too_many_to_try   => :too_many_to_try
  :conflict          => :lengths_conflict
  :folds(_)          => :folds
  :wobbles(_)        => :wobbles
  :bent(_)           => :bent
}

// Returns none for a room that's resolved. Its juts are judged by its corners as they're shown.
pub fn why_unresolved(found: Survey, do_juts_disagree: Bool) -> Reason? {
  claim (result is none) == (found.is_resolved() and not do_juts_disagree)

  if do_juts_disagree { return :juts_conflict }
  if found.shape.doubt is some(doubt) { return reason_for(doubt) }

  // If the doors bent the room into agreeing with its juts, the search had missed that shape.
  if found.has_juts_conflict { :too_many_to_try } else { none }
}
