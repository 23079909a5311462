// The routes for each country's method.
import server/http { Request, Response }
import server/verbs { Verbs }
import ./method { Method }
import ./roles { Senior }
import ./state { database }
import ./values { CountryCode }

pub fn add_routes(edit router: http.Router<Text>) {
  // allow(mass-assignment): a senior adviser sets the whole of a method.
  router.write("PUT /countries/:code", save)
}

fn save(senior: Senior, request: Request, code: CountryCode, method: Method) -> Response {
  database.write(request, senior.caller, (state, _) => {
    status: http.Success = if state.countries.has(code) { 200 } else { 201 }
    state.countries.put(code, method)
    http.json_of(status, method)
  })
}
