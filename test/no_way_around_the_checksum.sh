#!/bin/sh
# A caller can only write and read a table, an estimator or an extension by to_bytes and from_bytes,
# since any other way would leave out the checksum. Each of these programs tries to, and mustn't
# compile.

mkdir -p tmp
program=tmp/misuse.stet
trap 'rm -f "$program"' EXIT
status=0

for type in iblt.Table iblt.Estimator iblt.Extension; do
  for misuse in \
    "pub data Message is bytes.Bytes { held: $type }" \
    "pub data Message is json.Json { held: $type }" \
    "pub fn write(held: $type) -> List<u8> { bytes.encode(held) }" \
    "pub fn load(sent: [u8]) -> $type? { bytes.try_decode<$type>(sent) }"
  do
    printf '%s\n' 'import bytes' 'import iblt' 'import json' "$misuse" > "$program"
    report=$(stet check "$program" 2>&1)
    case $report in
      *"error: unmet-trait: "*"$type"*) ;;
      *) printf '%s\n' "This should be refused for its type: $misuse" "$report"; status=1 ;;
    esac
  done
done

exit $status
