// A small sale program. It reads one event from each line of standard input, reports it to the
// clerk, and prints the notices and the next prompt. README.md lists the commands.
#define _POSIX_C_SOURCE 200809L
#include <errno.h>
#include <inttypes.h>
#include <stdio.h>
#include <stdlib.h>
#include <string.h>

#include "bidclerk.h"

static const char *const source_names[] = {
  [bidclerk_Source_ringside] = "ringside",
  [bidclerk_Source_online] = "online",
  [bidclerk_Source_absentee] = "absentee",
};

static const char *const turn_names[] = {
  [bidclerk_Turn_winner] = "winner",
  [bidclerk_Turn_runner_up] = "runner-up",
};

static void print_bid(const char *what, bidclerk_Bid bid) {
  printf("%s buyer %" PRId64 " (%s) at %" PRId64, what, bid.buyer, source_names[bid.source], bid.price);
}

static void print_offer(const char *what, bidclerk_Offer offer) {
  printf("%s %s %" PRId64 " (%s) at %" PRId64, what, turn_names[offer.turn], offer.buyer,
         source_names[offer.source], offer.price);
}

static void print_purchase(const char *what, bidclerk_Purchase purchase) {
  printf("%s pen %" PRId64 ", %" PRId64 " head", what, purchase.pen, purchase.head);
  if (purchase.pounds.is_some) printf(", %" PRId64 " lb", purchase.pounds.value);
  printf(", to buyer %" PRId64 " (%s) at %" PRId64 ", cost %" PRId64, purchase.buyer,
         source_names[purchase.source], purchase.price, purchase.cost);
}

static void print_notice(bidclerk_Notice notice) {
  switch (notice.kind) {
    case bidclerk_Notice_opened: printf("  opened round %" PRId64, notice.opened); break;
    case bidclerk_Notice_accepted: print_bid("  accepted", notice.accepted); break;
    case bidclerk_Notice_outbid: print_bid("  outbid", notice.outbid); break;
    case bidclerk_Notice_canceled: print_bid("  canceled", notice.canceled); break;
    case bidclerk_Notice_offered: print_offer("  offered to", notice.offered); break;
    case bidclerk_Notice_withdrawn: print_offer("  withdrawn from", notice.withdrawn); break;
    case bidclerk_Notice_sold: print_purchase("  sold", notice.sold); break;
    case bidclerk_Notice_reversed: print_purchase("  reversed", notice.reversed); break;
    case bidclerk_Notice_corrected:
      print_purchase("  corrected", notice.corrected.after);
      printf(", was %" PRId64 " lb, cost %" PRId64, notice.corrected.before.pounds.value, notice.corrected.before.cost);
      break;
  }
  putchar('\n');
}

static void print_prompt(const bidclerk_Clerk *clerk) {
  bidclerk_Prompt prompt = bidclerk_Clerk_prompt(clerk);
  switch (prompt.kind) {
    case bidclerk_Prompt_next_lot: puts("  > next lot"); return;
    case bidclerk_Prompt_ask: printf("  > round %" PRId64 ": ask %" PRId64, prompt.ask.round, prompt.ask.price); break;
    case bidclerk_Prompt_choice:
      printf("  > round %" PRId64, prompt.choice.round);
      print_offer(": choice of", prompt.choice);
      break;
  }

  bidclerk_PenList pens = bidclerk_Clerk_pens_in_ring(clerk);
  printf(", pens");
  for (size_t i = 0; i < pens.size; i++) printf(" %" PRId64, pens.data[i].number);
  putchar('\n');
  bidclerk_drop_PenList(&pens);
}

// Prints the clerk's answer to a report, and frees it.
static void show(const bidclerk_Clerk *clerk, bidclerk_NoticeListOrRefusal answer) {
  if (answer.kind == bidclerk_NoticeListOrRefusal_ok) {
    for (size_t i = 0; i < answer.ok.size; i++) print_notice(answer.ok.data[i]);
    bidclerk_drop_NoticeList(&answer.ok);
  } else {
    bidclerk_Text why = bidclerk_Refusal_explain(&answer.failed);
    printf("  refused: %.*s\n", (int)why.size, why.data);
    bidclerk_drop_Text(&why);
  }
  print_prompt(clerk);
}

static void list_purchases(bidclerk_PurchaseList purchases) {
  for (size_t i = 0; i < purchases.size; i++) {
    print_purchase("  sold", purchases.data[i]);
    putchar('\n');
  }
}

static void print_purchases(const bidclerk_Clerk *clerk) {
  bidclerk_PurchaseList purchases = bidclerk_Clerk_purchases(clerk);
  list_purchases(purchases);
  bidclerk_drop_PurchaseList(&purchases);
}

static void print_bill(const bidclerk_Clerk *clerk, int64_t buyer) {
  bidclerk_Bill bill = bidclerk_Clerk_bill(clerk, buyer);
  list_purchases(bill.purchases);
  printf("  owes %" PRId64, bill.owed);
  if (bill.credit.is_some) {
    printf(", limit %" PRId64 ", credit left %" PRId64 "\n", bill.credit.value.limit, bill.credit.value.left);
  } else {
    puts(", no limit");
  }
  bidclerk_drop_Bill(&bill);
}

static void print_allowance(const bidclerk_Clerk *clerk, int64_t buyer) {
  bidclerk_IntOrNone allowance = bidclerk_Clerk_allowance(clerk, buyer);
  if (allowance.is_some) printf("  %" PRId64 " head left\n", allowance.value);
  else puts("  no order");
}

static void *allocate(size_t count, size_t size) {
  void *memory = calloc(count + 1, size);  // One extra, since calloc may give NULL for none.
  if (!memory) {
    perror("sale");
    exit(1);
  }
  return memory;
}

// Each `take_` function reads something from the front of a word, and moves past it if it's there.
static bool take_number(const char **word, int64_t *number) {
  char *end;
  errno = 0;
  *number = strtoll(*word, &end, 10);
  if (errno != 0 || end == *word) return false;
  *word = end;
  return true;
}

static bool take_colon(const char **word) {
  if (**word != ':') return false;
  ++*word;
  return true;
}

// Reads `count` words that are one number each.
static bool read_numbers(char *const *words, size_t count, int64_t *numbers) {
  for (size_t i = 0; i < count; i++) {
    const char *word = words[i];
    if (!take_number(&word, &numbers[i]) || *word != '\0') return false;
  }
  return true;
}

// Reads PEN:HEAD or PEN:HEAD:POUNDS.
static bool read_pen(const char *word, bidclerk_Pen *pen) {
  if (!take_number(&word, &pen->number) || !take_colon(&word) || !take_number(&word, &pen->head)) return false;
  pen->pounds.is_some = take_colon(&word);
  if (pen->pounds.is_some && !take_number(&word, &pen->pounds.value)) return false;
  return *word == '\0';
}

// Reads a line of an order, which is PEN:MAX_PRICE and then /head, /cwt or nothing.
static bool read_order_line(const char *word, bidclerk_Limit *line) {
  if (!take_number(&word, &line->pen) || !take_colon(&word) || !take_number(&word, &line->max_price)) return false;
  if (*word == '\0') line->unit = bidclerk_Unit_unstated;
  else if (!strcmp(word, "/head")) line->unit = bidclerk_Unit_per_head;
  else if (!strcmp(word, "/cwt")) line->unit = bidclerk_Unit_per_hundredweight;
  else return false;
  return true;
}

// Each `run_` function reads all of its words before it calls the clerk, and returns false if it can't.

// Runs `open LOT ASK INCREMENT PEN...`. Either all of the pens have a weight, or none has.
static bool run_open(bidclerk_Clerk *clerk, char *const *words, size_t count) {
  int64_t n[3];
  if (count < 3 || !read_numbers(words, 3, n)) return false;

  size_t size = count - 3;
  bidclerk_Pen *pens = allocate(size, sizeof *pens);
  bool is_valid = true;
  for (size_t i = 0; is_valid && i < size; i++) {
    is_valid = read_pen(words[3 + i], &pens[i]) && pens[i].pounds.is_some == pens[0].pounds.is_some;
  }

  // A capacity of 0 says that the list is ours. The clerk copies what it keeps.
  bidclerk_Lot lot = {.number = n[0], .pens = {.data = pens, .size = size, .capacity = 0}};
  if (is_valid) show(clerk, bidclerk_Clerk_open(clerk, &lot, n[1], n[2]));
  free(pens);
  return is_valid;
}

// Runs `order BUYER MAX_HEAD LINE...`.
static bool run_order(bidclerk_Clerk *clerk, char *const *words, size_t count) {
  int64_t n[2];
  if (count < 2 || !read_numbers(words, 2, n)) return false;

  size_t size = count - 2;
  bidclerk_Limit *lines = allocate(size, sizeof *lines);
  bool is_valid = true;
  for (size_t i = 0; is_valid && i < size; i++) is_valid = read_order_line(words[2 + i], &lines[i]);

  bidclerk_Order order = {.buyer = n[0], .max_head = n[1], .limits = {.data = lines, .size = size, .capacity = 0}};
  if (is_valid) show(clerk, bidclerk_Clerk_leave_order(clerk, &order));
  free(lines);
  return is_valid;
}

// Runs one of the other commands, whose words are all plain numbers.
static bool run_on_numbers(bidclerk_Clerk *clerk, const char *name, const int64_t *n, size_t count) {
  if (!strcmp(name, "withdraw") && count == 1) {
    show(clerk, bidclerk_Clerk_withdraw_order(clerk, n[0]));
  } else if (!strcmp(name, "limit") && count == 2) {
    show(clerk, bidclerk_Clerk_set_credit_limit(clerk, n[0], (bidclerk_IntOrNone){.is_some = true, .value = n[1]}));
  } else if (!strcmp(name, "unlimit") && count == 1) {
    show(clerk, bidclerk_Clerk_set_credit_limit(clerk, n[0], (bidclerk_IntOrNone){.is_some = false}));
  } else if (!strcmp(name, "ringside") && count == 3) {
    show(clerk, bidclerk_Clerk_bid(clerk, n[0], n[1], bidclerk_Channel_ringside, n[2]));
  } else if (!strcmp(name, "online") && count == 3) {
    show(clerk, bidclerk_Clerk_bid(clerk, n[0], n[1], bidclerk_Channel_online, n[2]));
  } else if (!strcmp(name, "increment") && count == 2) {
    show(clerk, bidclerk_Clerk_set_increment(clerk, n[0], n[1]));
  } else if (!strcmp(name, "ask") && count == 2) {
    show(clerk, bidclerk_Clerk_set_ask(clerk, n[0], n[1]));
  } else if (!strcmp(name, "hammer") && count == 2) {
    show(clerk, bidclerk_Clerk_hammer(clerk, n[0], n[1]));
  } else if (!strcmp(name, "choose") && count >= 2) {
    show(clerk, bidclerk_Clerk_choose(clerk, n[0], n[1], (bidclerk_IntSlice){n + 2, count - 2}));
  } else if (!strcmp(name, "pass") && count == 1) {
    show(clerk, bidclerk_Clerk_pass(clerk, n[0]));
  } else if (!strcmp(name, "reopen") && count == 3) {
    show(clerk, bidclerk_Clerk_reopen(clerk, n[0], n[1], n[2]));
  } else if (!strcmp(name, "correct") && count == 2) {
    show(clerk, bidclerk_Clerk_correct_weight(clerk, n[0], n[1]));
  } else if (!strcmp(name, "allowance") && count == 1) {
    print_allowance(clerk, n[0]);
  } else if (!strcmp(name, "bill") && count == 1) {
    print_bill(clerk, n[0]);
  } else if (!strcmp(name, "purchases") && count == 0) {
    print_purchases(clerk);
  } else {
    return false;
  }
  return true;
}

static bool run_command(bidclerk_Clerk *clerk, const char *name, char *const *words, size_t count) {
  if (!strcmp(name, "open")) return run_open(clerk, words, count);
  if (!strcmp(name, "order")) return run_order(clerk, words, count);

  int64_t *numbers = allocate(count, sizeof *numbers);
  bool is_valid = read_numbers(words, count, numbers) && run_on_numbers(clerk, name, numbers, count);
  free(numbers);
  return is_valid;
}

// Runs a line, which is a command and its words, a comment or blank.
static bool run_line(bidclerk_Clerk *clerk, char *line, size_t size) {
  static const char blanks[] = " \t\r\n";
  if (strlen(line) != size) return false;  // A zero byte would hide the rest of the line.

  const char *name = strtok(line, blanks);
  if (!name || name[0] == '#') return true;

  char **words = allocate(size / 2, sizeof *words);  // Each word has a blank before it.
  size_t count = 0;
  for (char *word; (word = strtok(NULL, blanks));) words[count++] = word;
  bool is_valid = run_command(clerk, name, words, count);
  free(words);
  return is_valid;
}

int main(int argc, char **argv) {
  bool should_echo = argc == 2 && !strcmp(argv[1], "--echo");
  if (argc > 1 && !should_echo) {
    fputs("usage: sale [--echo] < events\n", stderr);
    return 2;
  }

  bidclerk_Clerk clerk;
  bidclerk_Clerk_new(&clerk);

  int status = 0;
  char *line = NULL;
  size_t capacity = 0;
  ssize_t size;
  for (long number = 1; (size = getline(&line, &capacity, stdin)) != -1; number++) {
    if (should_echo) fwrite(line, 1, size, stdout);
    if (!run_line(&clerk, line, size)) {
      fprintf(stderr, "sale: can't read line %ld\n", number);
      status = 1;
    }
    fflush(stdout);
  }
  if (ferror(stdin) || ferror(stdout)) {
    fputs("sale: can't read the events or print the answers\n", stderr);
    status = 1;
  }

  free(line);
  bidclerk_drop_Clerk(&clerk);
  return status;
}
