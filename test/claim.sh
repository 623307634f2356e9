#!/bin/sh
set -e
# Takes README.md's example through the built program, and reads the claims back after a kill.
export ADMIN_TOKEN=a-token-for-this-script TIME_ZONE=Australia/Sydney

start() {
  "$PROGRAM" &
  server=$!
  curl -sf --retry 30 --retry-delay 1 --retry-connrefused "$URL/healthz"
}
trap 'kill $server' EXIT

get() { curl -sS --fail-with-body "$URL$1" -H "Authorization: Bearer $ADMIN_TOKEN"; }
post() { curl -sS --fail-with-body "$URL$1" -H "Authorization: Bearer $ADMIN_TOKEN" --json "$2"; }
during() { echo '"starts_at":"2024-01-04T'$1':00+11:00","ends_at":"2024-01-04T'$2':00+11:00"'; }

start
post /accounts '{"name":"Wes","role":"worker"}'
post /activities '{"name":"Community access"}'
post /participants '{"name":"Ann"}'
post /participants '{"name":"Bo"}'
for id in 1 2; do
  post /agreements '{"participant_id":'$id',"reference":"2024 plan",
    "starts_on":"2024-01-01","ends_on":"2024-12-31",
    "lines":[{"activity_id":1,"hours":40,"min_group":2,"max_group":4}]}'
done
post /outings '{"title":"Beach","activity_id":1,"date":"2024-01-04","planned_group":2}'
post /outings/1/shifts '{"worker_id":2,'$(during 09:00 12:00)'}'
post /outings/1/attendance '{"participant_id":1,'$(during 09:00 12:00)'}'
post /outings/1/attendance '{"participant_id":2,'$(during 09:00 10:00)'}'
claimed=$(post /outings/1/claims '' | jq -c '.lines[]')
[ "$claimed" = '{"id":1,"claim_id":1,"outing_id":1,"participant_id":1,"version":1,"status":"submitted","unfunded_minutes":0,"minutes":90,"portions":[{"agreement_line_id":1,"minutes":90}]}
{"id":2,"claim_id":1,"outing_id":1,"participant_id":2,"version":1,"status":"submitted","unfunded_minutes":0,"minutes":30,"portions":[{"agreement_line_id":2,"minutes":30}]}' ]
post /claim-lines/1/reject '{"reason":"Unknown plan"}'
post /claim-lines/1/resubmit ''
post /outings/1/corrections '{"reason":"Bo left later",
  "changes":[{"action":"change_attendance","id":2,'$(during 09:00 11:00)'}]}'
post /corrections/1/approve ''

kill -9 $server
wait $server || true
start
lines=$(get /claim-lines | jq -c '[.items[] | [.participant_id, .version, .status, .minutes]]')
echo "$lines"
[ "$lines" = '[[1,1,"rejected",90],[2,1,"withdrawn",30],[1,2,"submitted",90],[2,2,"submitted",60]]' ]
