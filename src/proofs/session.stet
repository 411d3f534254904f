// That a request always ends, apart from its waits for other apps.
part of session

// Nothing calls this. `terminates` can't be claimed of `Session.answer` itself, because the server
// passes it a `count_work` that waits. So it's claimed of the same call with one that does nothing.
// The work is the same, since `count_work` returns nothing and can't reach the session.
fn answer_ends(edit session: Session, request: Request, catalog: Catalog) -> Reply {
  proved require session.is_valid(catalog)

  claim terminates

  session.answer(request, catalog, _ => {})
}
