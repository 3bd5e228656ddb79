// What a client and the intake say to each other. A connection carries one request and its reply,
// each as a line of JSON.
import json { Json }
import ./refusal { Refusal }
import ./uptime

pub const max_request_bytes = 128 << 10

pub type Request = outages

pub type Reply = outages(Outages) | refused(Refusal)

pub data Outages { time_zone: Text, record: uptime.Record }

pub Request is Json
pub Reply is Json
