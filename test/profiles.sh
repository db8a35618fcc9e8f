# The scripts here share this.

# profile [FIELD VALUE]... prints a profile with those fields, and the other required ones unknown.
profile() {
  echo 'badnet-profile 1'
  for field in delay_us jitter_us rate_bits_per_s queue_bytes outage_every_us outage_length_us \
    loss_start_ppm loss_end_ppm reorder_ppm reorder_delay_us; do
    echo "$field unknown"
  done | with_fields "$@"
}

# with_fields [FIELD VALUE]... copies a profile from standard input, and changes or adds those.
# It leaves out comments.
with_fields() {
  awk -v changes="$*" '
    BEGIN {
      count = split(changes, words)
      for (i = 1; i < count; i += 2) value[words[i]] = words[i + 1]
    }
    $1 in value { $2 = value[$1]; delete value[$1] }
    !/^#/
    END { for (i = 1; i < count; i += 2) if (words[i] in value) print words[i], words[i + 1] }'
}

# cafe [FIELD VALUE]... prints the example link's profile, with those fields changed.
cafe() { with_fields "$@" < "$(dirname "$0")/../examples/cafe.profile"; }
