// Writes a factored form from left to right, with parentheses where it needs them.
import ./factoring { Factored, expansion, products }
import ./paths { Term }
import ./problem { Branch }

part proofs/tokens

// A piece of a form as it's written. Pieces that stand side by side are multiplied.
pub type Token = derivative(Branch) | plus | open | close

// A sum that's being multiplied out. `done` comes from before its last +, and `current` from after.
pub spec data Sum { done: List<Term>, current: List<Term> }

// A student's work so far. Each open parenthesis has left a sum `waiting`.
pub spec data Work { sum: Sum, waiting: List<Sum> }

// Reads one more token. Returns none for a parenthesis that closes nothing.
pub spec fn Work.after(self, token: Token) -> Work? {
  Sum { done, current } = @sum
  match token {
    :derivative(branch) => Work {
      ..self,
      sum: Sum { done, current: products(current, [[branch]]) },
    }
    :plus => Work { ..self, sum: Sum { done: done + current, current: [[]] } }
    :open => Work { sum: Sum { done: [], current: [[]] }, waiting: @waiting + [@sum] }
    :close => {
      outer = try @waiting.last()
      sum = Sum { ..outer, current: products(outer.current, done + current) }
      Work { sum, waiting: @waiting[..@waiting.size - 1] }
    }
  }
}

pub spec fn work_on(tokens: [Token]) -> Work? {
  last = tokens.last() else return Work { sum: Sum { done: [], current: [[]] }, waiting: [] }
  (try work_on(tokens[..tokens.size - 1])).after(last)
}

// Whether the parentheses match, and multiplying them out gives just these terms.
pub spec fn reads_as(tokens: [Token], terms: [Term]) -> Bool {
  work_on(tokens) is some(work)
    and work.waiting.size == 0
    and work.sum.done + work.sum.current == terms
}

fn write(form: Factored, edit tokens: List<Token>, is_factor: Bool) {
  proved require work_on(tokens) is some(work) and (is_factor or work.sum.current == [[]])
  claim has_written(work_on(old tokens), work_on(tokens), expansion(form), is_factor)

  spec start = work_so_far(tokens)
  proof one_is_neutral(expansion(form))
  match form {
    :term(term) => {
      proof one_is_neutral(start.sum.current)
      for at, branch in term {
        invariant has_written(start, work_on(tokens), [term[..at]], true)

        proof products_associate(start.sum.current, [term[..at]], [[branch]])
        prove products([term[..at]], [[branch]]) == [term[..at + 1]]
        tokens.push(:derivative(branch))
      }
    }
    :product(left, right) => {
      write(left, edit tokens, is_factor: true)
      write(right, edit tokens, is_factor: true)
      proof products_associate(start.sum.current, expansion(left), expansion(right))
    }
    :sum(left, right) => {
      if is_factor { tokens.push(:open) }
      write(left, edit tokens, is_factor: false)
      tokens.push(:plus)
      write(right, edit tokens, is_factor: false)
      if is_factor { tokens.push(:close) }
    }
  }
}

pub fn of(form: Factored) -> List<Token> {
  // A student who multiplies out what's written gets the form's own terms.
  claim reads_as(result, expansion(form))

  var tokens = List<Token>()
  write(form, edit tokens, is_factor: false)
  tokens
}
