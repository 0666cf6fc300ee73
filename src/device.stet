// How the dispenser and the scale are called.
import web

const read_timeout = 5s

// Each call has its own connection. A device may close one just after replying, which would lose a
// dose that was sent on it. Or it may serve one at a time, so none is left idle either.
pub fn client(url: Url) -> web.Client {
  web.Client { site: web.site(url), timeout: read_timeout, network: web.Network { reuse: :never } }
}
