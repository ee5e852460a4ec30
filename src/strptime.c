// The C side of strptime.stet.
#define _GNU_SOURCE
#include <stdlib.h>
#include <time.h>
#include "stet.h"

#ifndef __GLIBC__
#error "The candidate formats are written for the GNU C library's strptime."
#endif

// %s gives its fields in local time, and a report mustn't depend on the machine that made it.
// Nothing calls setlocale, so month names are always English.
__attribute__((constructor)) static void use_utc(void) {
  if (setenv("TZ", "UTC0", 1) != 0) abort();
  tzset();
}

// strptime stops at a zero byte inside a timestamp, which then counts as text left unread.
static FieldsOrNoneList strptime_parse(Text pattern, TextList stamps) {
  FieldsOrNone *answers = stet_allocate(stamps.size * sizeof *answers);
  for (size_t i = 0; i < stamps.size; i++) {
    struct tm fields = {0};
    const char *start = stamps.data[i].data;
    const char *end = strptime(start, pattern.data, &fields);
    if (!end) continue;

    answers[i].is_some = true;
    answers[i].value = (Fields){
        .bytes_read = end - start,
        .year = (int64_t)fields.tm_year + 1900,
        .month = fields.tm_mon + 1,
        .day = fields.tm_mday,
        .hour = fields.tm_hour,
        .minute = fields.tm_min,
        .second = fields.tm_sec,
        .offset_minutes = fields.tm_gmtoff / 60,
    };
  }

  return (FieldsOrNoneList){.data = answers, .size = stamps.size};
}
