// A small sale program. It reads one event from each line of standard input, reports it to the
// clerk, and prints the notices and the next prompt. README.md lists the commands.
#define _POSIX_C_SOURCE 200809L
#include <errno.h>
#include <inttypes.h>
#include <stdio.h>
#include <stdlib.h>
#include <string.h>

#include "bidclerk.h"

static const char *const source_names[] = {
  [bidclerk_Source_ringside] = "ringside",
  [bidclerk_Source_online] = "online",
  [bidclerk_Source_absentee] = "absentee",
};

static const char *const turn_names[] = {
  [bidclerk_Turn_winner] = "winner",
  [bidclerk_Turn_runner_up] = "runner-up",
};

static void print_bid(const char *what, bidclerk_Bid bid) {
  printf("%s buyer %" PRId64 " (%s) at %" PRId64, what, bid.buyer, source_names[bid.source], bid.price);
}

static void print_offer(const char *what, bidclerk_Offer offer) {
  printf("%s %s %" PRId64 " (%s) at %" PRId64, what, turn_names[offer.turn], offer.buyer,
         source_names[offer.source], offer.price);
}

static void print_purchase(const char *what, bidclerk_Purchase purchase) {
  printf("%s pen %" PRId64 ", %" PRId64 " head", what, purchase.pen, purchase.head);
  if (purchase.pounds.is_some) printf(", %" PRId64 " lb", purchase.pounds.value);
  printf(", to buyer %" PRId64 " (%s) at %" PRId64 ", cost %" PRId64, purchase.buyer,
         source_names[purchase.source], purchase.price, purchase.cost);
}

static void print_notice(bidclerk_Notice notice) {
  switch (notice.kind) {
    case bidclerk_Notice_opened: printf("  opened round %" PRId64, notice.opened); break;
    case bidclerk_Notice_accepted: print_bid("  accepted", notice.accepted); break;
    case bidclerk_Notice_outbid: print_bid("  outbid", notice.outbid); break;
    case bidclerk_Notice_canceled: print_bid("  canceled", notice.canceled); break;
    case bidclerk_Notice_offered: print_offer("  offered to", notice.offered); break;
    case bidclerk_Notice_withdrawn: print_offer("  withdrawn from", notice.withdrawn); break;
    case bidclerk_Notice_sold: print_purchase("  sold", notice.sold); break;
    case bidclerk_Notice_reversed: print_purchase("  reversed", notice.reversed); break;
    case bidclerk_Notice_corrected:
      print_purchase("  corrected", notice.corrected.after);
      printf(", was %" PRId64 " lb, cost %" PRId64, notice.corrected.before.pounds.value, notice.corrected.before.cost);
      break;
  }
  putchar('\n');
}

static void print_prompt(const bidclerk_Clerk *clerk) {
  bidclerk_Prompt prompt = bidclerk_Clerk_prompt(clerk);
  switch (prompt.kind) {
    case bidclerk_Prompt_next_lot: puts("  > next lot"); return;
    case bidclerk_Prompt_ask: printf("  > round %" PRId64 ": ask %" PRId64, prompt.ask.round, prompt.ask.price); break;
    case bidclerk_Prompt_choice:
      printf("  > round %" PRId64, prompt.choice.round);
      print_offer(": choice of", prompt.choice);
      break;
  }

  bidclerk_PenList pens = bidclerk_Clerk_pens_in_ring(clerk);
  printf(", pens");
  for (size_t i = 0; i < pens.size; i++) printf(" %" PRId64, pens.data[i].number);
  putchar('\n');
  bidclerk_drop_PenList(&pens);
}

// Prints the clerk's answer to a report, and frees it.
static void show(const bidclerk_Clerk *clerk, bidclerk_NoticeListOrRefusal answer) {
  if (answer.kind == bidclerk_NoticeListOrRefusal_ok) {
    for (size_t i = 0; i < answer.ok.size; i++) print_notice(answer.ok.data[i]);
    bidclerk_drop_NoticeList(&answer.ok);
  } else {
    bidclerk_Text why = bidclerk_Refusal_explain(&answer.failed);
    printf("  refused: %.*s\n", (int)why.size, why.data);
    bidclerk_drop_Text(&why);
  }
  print_prompt(clerk);
}

static void list_purchases(bidclerk_PurchaseList purchases) {
  for (size_t i = 0; i < purchases.size; i++) {
    print_purchase("  sold", purchases.data[i]);
    putchar('\n');
  }
}

static void print_purchases(const bidclerk_Clerk *clerk) {
  bidclerk_PurchaseList purchases = bidclerk_Clerk_purchases(clerk);
  list_purchases(purchases);
  bidclerk_drop_PurchaseList(&purchases);
}

static void print_bill(const bidclerk_Clerk *clerk, int64_t buyer) {
  bidclerk_Bill bill = bidclerk_Clerk_bill(clerk, buyer);
  list_purchases(bill.purchases);
  printf("  owes %" PRId64, bill.owed);
  if (bill.credit.is_some) {
    printf(", limit %" PRId64 ", credit left %" PRId64 "\n", bill.credit.value.limit, bill.credit.value.left);
  } else {
    puts(", no limit");
  }
  bidclerk_drop_Bill(&bill);
}

static void print_allowance(const bidclerk_Clerk *clerk, int64_t buyer) {
  bidclerk_IntOrNone allowance = bidclerk_Clerk_allowance(clerk, buyer);
  if (allowance.is_some) printf("  %" PRId64 " head left\n", allowance.value);
  else puts("  no order");
}

static void *allocate(size_t count, size_t size) {
  void *memory = calloc(count + 1, size);  // One extra, since calloc may give NULL for none.
  if (!memory) {
    perror("sale");
    exit(1);
  }
  return memory;
}

// Runs `open LOT ASK INCREMENT PEN:HEAD...`, for `size` pens, or the same with PEN:HEAD:POUNDS.
static void open_lot(bidclerk_Clerk *clerk, const int64_t *n, size_t size, bool is_by_weight) {
  bidclerk_Pen *pens = allocate(size, sizeof *pens);
  const int64_t *next = n + 3;
  for (size_t i = 0; i < size; i++) {
    pens[i].number = *next++;
    pens[i].head = *next++;
    if (is_by_weight) pens[i].pounds = (bidclerk_IntOrNone){.is_some = true, .value = *next++};
  }

  // A capacity of 0 says that the list is ours. The clerk copies what it keeps.
  bidclerk_Lot lot = {.number = n[0], .pens = {.data = pens, .size = size, .capacity = 0}};
  show(clerk, bidclerk_Clerk_open(clerk, &lot, n[1], n[2]));
  free(pens);
}

// Runs `order BUYER MAX_HEAD PEN:MAX_PRICE...`, for `size` pens and the units of their prices.
static void leave_order(bidclerk_Clerk *clerk, const int64_t *n, const bidclerk_Unit *units, size_t size) {
  bidclerk_Limit *limits = allocate(size, sizeof *limits);
  for (size_t i = 0; i < size; i++) {
    limits[i] = (bidclerk_Limit){.pen = n[2 + 2 * i], .max_price = n[3 + 2 * i], .unit = units[i]};
  }

  bidclerk_Order order = {.buyer = n[0], .max_head = n[1], .limits = {.data = limits, .size = size, .capacity = 0}};
  show(clerk, bidclerk_Clerk_leave_order(clerk, &order));
  free(limits);
}

// Runs a command on its numbers, which are `count` single ones and then some pairs or triples.
// Each pair has a unit. Returns false if there's no such command for that many of each.
static bool run_command(bidclerk_Clerk *clerk, const char *name, const int64_t *n, size_t count, size_t pairs,
                        size_t triples, const bidclerk_Unit *units) {
  if (!strcmp(name, "open") && count == 3 && (pairs == 0 || triples == 0)) {
    open_lot(clerk, n, pairs + triples, triples > 0);
  } else if (triples > 0) {
    return false;
  } else if (!strcmp(name, "order") && count == 2) {
    leave_order(clerk, n, units, pairs);
  } else if (pairs > 0) {
    return false;
  } else if (!strcmp(name, "withdraw") && count == 1) {
    show(clerk, bidclerk_Clerk_withdraw_order(clerk, n[0]));
  } else if (!strcmp(name, "limit") && count == 2) {
    show(clerk, bidclerk_Clerk_set_credit_limit(clerk, n[0], (bidclerk_IntOrNone){.is_some = true, .value = n[1]}));
  } else if (!strcmp(name, "unlimit") && count == 1) {
    show(clerk, bidclerk_Clerk_set_credit_limit(clerk, n[0], (bidclerk_IntOrNone){.is_some = false}));
  } else if (!strcmp(name, "ringside") && count == 3) {
    show(clerk, bidclerk_Clerk_bid(clerk, n[0], n[1], bidclerk_Channel_ringside, n[2]));
  } else if (!strcmp(name, "online") && count == 3) {
    show(clerk, bidclerk_Clerk_bid(clerk, n[0], n[1], bidclerk_Channel_online, n[2]));
  } else if (!strcmp(name, "increment") && count == 2) {
    show(clerk, bidclerk_Clerk_set_increment(clerk, n[0], n[1]));
  } else if (!strcmp(name, "ask") && count == 2) {
    show(clerk, bidclerk_Clerk_set_ask(clerk, n[0], n[1]));
  } else if (!strcmp(name, "hammer") && count == 2) {
    show(clerk, bidclerk_Clerk_hammer(clerk, n[0], n[1]));
  } else if (!strcmp(name, "choose") && count >= 2) {
    show(clerk, bidclerk_Clerk_choose(clerk, n[0], n[1], (bidclerk_IntSlice){n + 2, count - 2}));
  } else if (!strcmp(name, "pass") && count == 1) {
    show(clerk, bidclerk_Clerk_pass(clerk, n[0]));
  } else if (!strcmp(name, "reopen") && count == 3) {
    show(clerk, bidclerk_Clerk_reopen(clerk, n[0], n[1], n[2]));
  } else if (!strcmp(name, "correct") && count == 2) {
    show(clerk, bidclerk_Clerk_correct_weight(clerk, n[0], n[1]));
  } else if (!strcmp(name, "allowance") && count == 1) {
    print_allowance(clerk, n[0]);
  } else if (!strcmp(name, "bill") && count == 1) {
    print_bill(clerk, n[0]);
  } else if (!strcmp(name, "purchases") && count == 0) {
    print_purchases(clerk);
  } else {
    return false;
  }
  return true;
}

// Reads a word that's numbers joined by colons, and returns how many it has. Returns 0 if it isn't.
static size_t read_numbers(const char *word, int64_t *numbers) {
  for (size_t count = 1;; count++) {
    char *end;
    errno = 0;
    *numbers++ = strtoll(word, &end, 10);
    if (errno != 0 || end == word) return 0;
    if (*end != ':') return *end == '\0' ? count : 0;
    word = end + 1;
  }
}

// Returns the unit that a word ends with, if it has one, and cuts that off.
static bidclerk_Unit cut_unit(char *word) {
  char *suffix = word + strcspn(word, "/");
  bidclerk_Unit unit;
  if (!strcmp(suffix, "/head")) unit = bidclerk_Unit_per_head;
  else if (!strcmp(suffix, "/cwt")) unit = bidclerk_Unit_per_hundredweight;
  else return bidclerk_Unit_unstated;
  *suffix = '\0';
  return unit;
}

// Runs a line, which is a command and its numbers, a comment or blank. Returns false if it isn't.
static bool run_line(bidclerk_Clerk *clerk, char *line, size_t size) {
  static const char blanks[] = " \t\r\n";
  if (strlen(line) != size) return false;  // A zero byte would hide the rest of the line.

  int64_t *numbers = allocate(size, sizeof *numbers), *next = numbers;
  bidclerk_Unit *units = allocate(size, sizeof *units);
  size_t count = 0, pairs = 0, triples = 0;
  bool is_valid = true;

  const char *name = strtok(line, blanks);
  if (name && name[0] != '#') {
    for (char *word; is_valid && (word = strtok(NULL, blanks));) {
      bidclerk_Unit unit = cut_unit(word);
      size_t width = read_numbers(word, next);
      next += width;
      bool is_price_in_order = width == 2 && !strcmp(name, "order");
      if (unit != bidclerk_Unit_unstated && !is_price_in_order) is_valid = false;
      else if (width == 1 && pairs + triples == 0) count++;
      else if (width == 2) units[pairs++] = unit;
      else if (width == 3) triples++;
      else is_valid = false;
    }
    is_valid = is_valid && run_command(clerk, name, numbers, count, pairs, triples, units);
  }

  free(units);
  free(numbers);
  return is_valid;
}

int main(int argc, char **argv) {
  bool should_echo = argc == 2 && !strcmp(argv[1], "--echo");
  if (argc > 1 && !should_echo) {
    fputs("usage: sale [--echo] < events\n", stderr);
    return 2;
  }

  bidclerk_Clerk clerk;
  bidclerk_Clerk_new(&clerk);

  int status = 0;
  char *line = NULL;
  size_t capacity = 0;
  ssize_t size;
  for (long number = 1; (size = getline(&line, &capacity, stdin)) != -1; number++) {
    if (should_echo) fwrite(line, 1, size, stdout);
    if (!run_line(&clerk, line, size)) {
      fprintf(stderr, "sale: can't read line %ld\n", number);
      status = 1;
    }
    fflush(stdout);
  }
  if (ferror(stdin) || ferror(stdout)) {
    fputs("sale: can't read the events or print the answers\n", stderr);
    status = 1;
  }

  free(line);
  bidclerk_drop_Clerk(&clerk);
  return status;
}
