// Asks the provider's router which endpoint an example belongs to.

import json
import ./printing { on_one_line }

// An example that's `no_route`, `router_failed` or `unlisted` is unplaced.
pub type Placement =
  | not_asked  // It was verified without endpoints.
  | at(Text)
  | no_route
  | router_failed(Text)
  | unlisted(Text)

// An unplaced example could belong anywhere, so it counts at every endpoint.
pub fn Placement.counts_at(self, endpoint: Str) -> Bool {
  self is not :at(name) or name == endpoint
}

// Only an example that's placed at another endpoint is known not to belong to this one.
pub spec fn could_belong(placement: Placement, endpoint: Str) -> Bool {
  not (placement is :at(other) and other != endpoint)
}

// Says why an example is unplaced, if it is.
pub fn Placement.problem(self) -> Text? {
  match self {
    :not_asked | :at(_) => none
    :no_route => "the router named no endpoint"
    :router_failed(reason) => "the router failed: {on_one_line(reason)}"
    :unlisted(name) => "the router named {json.quote(name)}, which isn't listed"
  }
}

pub fn place<E: Shown>(
  request: Str,
  listed: Set<Text>,
  route: fn(Str) -> Text? fails E,
) -> Placement {
  answer = route(request) catch e { return :router_failed("{e}") }
  name = answer else return :no_route
  if listed.has(name) { :at(name) } else { :unlisted(name) }
}
