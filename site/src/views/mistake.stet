// Shows what's wrong with a recipe or a log.
import extra/code_view
import ../rules/recipe { Mistake }

pub view MistakeLine(mistake: Mistake?) {
  <p class="mistake" role="status">
    if mistake is some(found) {
      if found.line is some(line) { "Line {line}: " }
      {found.message}
    }
  </p>
}

pub fn underline(text: Str, mistake: Mistake?) -> List<code_view.Mark> {
  line = mistake?.line else return []
  [code_view.Mark { line, start: 0, end: text.lines().get(line - 1)?.size else 0 }]
}
