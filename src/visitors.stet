// Who is following a link. A signed-out visitor gets no private screen or lookup.
import json { Json }

pub type Visitor = signed_in | signed_out
pub Visitor is Json
