// The text of each reply, without its last newline.
import ./engine { Answer }
import ./refusal { Refusal }

pub fn for_answer(answer: Answer) -> Text {
  match answer {
    :loaded => "OK"
  }
}

pub fn for_refusal(refusal: Refusal) -> Text {
  match refusal {
    :unknown_command => "ERR unknown-command"
    :bad_arguments => "ERR bad-arguments"
    :exists => "ERR exists"
    :over_quota => "ERR over-quota"
    :unknown_fix(name) => "ERR unknown-fix {name}"
    :repeated_fix(name) => "ERR repeated-fix {name}"
    :bad_boundary => "ERR bad-boundary"
  }
}
