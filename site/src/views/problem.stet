// Why a form was refused, which it shows until it's cleared.

pub type Problem { reason: Text? = none }

pub fn Problem.new() -> Problem { Problem {} }

pub fn Problem.show(edit self, reason: Str) { @reason = reason }

pub fn Problem.clear(edit self) { @reason = none }

pub view ProblemAlert(problem: Problem) {
  if problem.reason is some(reason) { <Alert>{reason}</Alert> }
}

pub view Alert(children: view()) {
  <p class="alert danger" role="alert">children()</p>
}
