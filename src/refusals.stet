// Refusals whose message names an account. An error's own message is logged, and whom a reader
// wants to follow is private, so the name is carried beside it and only goes in the reply.
import error
import json
import server/http { Request, Response }

// `sentence` has `{account}` where the name goes.
pub fn naming(account: Str, sentence: Literal, take refusal: error.Error) -> error.Error {
  error.with_sentence(refusal, sentence, [("account", Text(account))])
}

// The server answers every failure by this, so any route may use `naming`.
pub fn respond(request: Request, failure: error.Error) -> Response {
  some((sentence, [("account", account)])) =
    failure.sentence() else return http.coded_errors(request, failure)

  message = sentence.replace(`{account}`, account)
  body = json.object().put("error", failure.client_code()).put("message", message)
  http.json(failure.status, body.finish())
}
