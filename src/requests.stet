// What a device is asking of the others, over the wifi.

// A request that device `source` send these pieces, with the most urgent first.
pub data Request { pieces: List<Size>, source: Size }

// The main request goes to a holder of the most urgent piece, and waits its turn there. While that
// isn't enough, requests for help go to devices that have nothing else to send.
pub data Requests { main: Request? = none, help: List<Request> = [] }

pub type RequestKind = main | help

// The pieces in the request of this kind that went to the holder, if any did.
pub fn Requests.asked_of(self, holder: Size, kind: RequestKind) -> [Size] {
  match kind {
    :main => if @main is some(request) and request.source == holder { request.pieces } else { [] }
    :help => {
      request = @help.first_where(request => request.source == holder) else return []
      request.pieces
    }
  }
}

pub fn Requests.is_main_source(self, holder: Size) -> Bool { @main?.source == holder }

pub fn Requests.is_helper(self, holder: Size) -> Bool {
  @help.any(request => request.source == holder)
}

pub fn Requests.is_source(self, holder: Size) -> Bool {
  @is_main_source(holder) or @is_helper(holder)
}

// The piece is the next that's wanted from some device other than `holder`.
pub fn Requests.is_next_from_another(self, holder: Size, piece: Size) -> Bool {
  (@main is some(main) and main.source != holder and main.pieces.first() == piece)
    or @help.any(request => request.source != holder and request.pieces.first() == piece)
}

pub fn Requests.has_same_sources(self, other: Requests) -> Bool {
  @main?.source == other.main?.source
    and @help.size == other.help.size
    and every at, request in @help { request.source == other.help[at].source }
}
