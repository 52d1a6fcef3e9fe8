// Runs a whole day's sale through the library, checks the result, and prints how long it took.
// Each lot is a choice of five pens, and every tenth lot has a dispute. If a credit limit is given,
// every absentee has it, and the lots are sold by weight. Every pen's weight is then corrected.
//
//     full_day LOTS ABSENTEES PENS_PER_ORDER [CREDIT_LIMIT]
#define _POSIX_C_SOURCE 200809L
#include <stdio.h>
#include <stdlib.h>
#include <time.h>

#include "bidclerk.h"

enum { PENS_PER_LOT = 5, BIDS_PER_ROUND = 10, OPENING = 24000, INCREMENT = 25 };
enum { FIRST_LIVE_BUYER = 1000000, MAX_HEAD = 120 };

#define EXPECT(condition) \
  ((condition) ? (void)0 : (fprintf(stderr, "line %d: expected %s\n", __LINE__, #condition), exit(1)))

static long reports;
static bidclerk_IntOrNone credit_limit;

static void accepted(bidclerk_NoticeListOrRefusal answer) {
  EXPECT(answer.kind == bidclerk_NoticeListOrRefusal_ok);
  bidclerk_drop_NoticeList(&answer.ok);
  reports++;
}

static int64_t head_in(int64_t pen) { return 5 + pen * 7 % 40; }

static int64_t pounds_in(int64_t pen) { return head_in(pen) * (450 + pen % 301); }

// The scale reads heavy, so no correction is refused for want of credit.
static int64_t misread_pounds_in(int64_t pen) { return pounds_in(pen) + 1 + pen % 90; }

static int64_t cost_of(int64_t pen, int64_t price) {
  return credit_limit.is_some ? (price * pounds_in(pen) + 50) / 100 : price * head_in(pen);
}

static int64_t max_price(int64_t buyer, int64_t pen) { return OPENING + (buyer * 131 + pen * 17) % 2000; }

static void leave_orders(bidclerk_Clerk *clerk, int absentees, int pens_per_order, int pens) {
  bidclerk_Limit *limits = calloc(pens_per_order, sizeof *limits);
  EXPECT(limits);
  for (int64_t buyer = 0; buyer < absentees; buyer++) {
    for (int i = 0; i < pens_per_order; i++) {
      int64_t pen = (buyer * pens / absentees + i) % pens;
      limits[i] = (bidclerk_Limit){.pen = pen, .max_price = max_price(buyer, pen)};
    }
    bidclerk_Order order = {.buyer = buyer, .max_head = MAX_HEAD, .limits = {limits, pens_per_order, 0}};
    accepted(bidclerk_Clerk_leave_order(clerk, &order));
    if (credit_limit.is_some) accepted(bidclerk_Clerk_set_credit_limit(clerk, buyer, credit_limit));
  }
  free(limits);
}

// Takes some bids, each with an online bid just behind it, and brings the hammer down.
static void sell_round(bidclerk_Clerk *clerk, bidclerk_Ask ask) {
  for (int bids = ask.leader.is_some; bids < 1 + ask.round % (2 * BIDS_PER_ROUND); bids++) {
    int64_t buyer = FIRST_LIVE_BUYER + bids;
    accepted(bidclerk_Clerk_bid(clerk, ask.round, buyer, bidclerk_Channel_ringside, ask.price));

    bidclerk_NoticeListOrRefusal late = bidclerk_Clerk_bid(clerk, ask.round, -1, bidclerk_Channel_online, ask.price);
    EXPECT(late.kind == bidclerk_NoticeListOrRefusal_failed && late.failed.kind == bidclerk_Refusal_below_ask);
    ask = bidclerk_Clerk_prompt(clerk).ask;
  }
  accepted(bidclerk_Clerk_hammer(clerk, ask.round, ask.leader.value.price));
}

static void take_first_pen(bidclerk_Clerk *clerk, bidclerk_Offer offer) {
  bidclerk_PenList pens = bidclerk_Clerk_pens_in_ring(clerk);
  accepted(bidclerk_Clerk_choose(clerk, offer.round, offer.buyer, (bidclerk_IntSlice){&pens.data[0].number, 1}));
  bidclerk_drop_PenList(&pens);
}

// Follows the prompts until the ring is empty, and returns the number of the last round.
static int64_t clear_ring(bidclerk_Clerk *clerk) {
  int64_t round = 0;
  for (bidclerk_Prompt prompt; (prompt = bidclerk_Clerk_prompt(clerk)).kind != bidclerk_Prompt_next_lot;) {
    if (prompt.kind == bidclerk_Prompt_choice) {
      take_first_pen(clerk, prompt.choice);
    } else {
      round = prompt.ask.round;
      sell_round(clerk, prompt.ask);
    }
  }
  return round;
}

static void sell_lot(bidclerk_Clerk *clerk, int64_t number) {
  bidclerk_Pen pens[PENS_PER_LOT];
  for (int i = 0; i < PENS_PER_LOT; i++) {
    int64_t pen = number * PENS_PER_LOT + i;
    pens[i] = (bidclerk_Pen){.number = pen, .head = head_in(pen)};
    if (credit_limit.is_some) pens[i].pounds = (bidclerk_IntOrNone){true, misread_pounds_in(pen)};
  }
  bidclerk_Lot lot = {.number = number, .pens = {pens, PENS_PER_LOT, 0}};
  accepted(bidclerk_Clerk_open(clerk, &lot, OPENING, INCREMENT));

  int64_t round = clear_ring(clerk);
  if (number % 10 != 0) return;
  accepted(bidclerk_Clerk_reopen(clerk, round, OPENING, INCREMENT));
  clear_ring(clerk);
}

// Checks that each pen was sold once, and that absentees got some, all within their orders and
// their credit.
static void check_purchases(const bidclerk_Clerk *clerk, int absentees, int pens) {
  bool *is_sold = calloc(pens, sizeof *is_sold);
  int64_t *bought = calloc(absentees, sizeof *bought), all_bought = 0;
  int64_t *owed = calloc(absentees, sizeof *owed);
  EXPECT(is_sold && bought && owed);

  bidclerk_PurchaseList purchases = bidclerk_Clerk_purchases(clerk);
  EXPECT(purchases.size == (size_t)pens);
  for (size_t i = 0; i < purchases.size; i++) {
    bidclerk_Purchase purchase = purchases.data[i];
    EXPECT(!is_sold[purchase.pen]);
    is_sold[purchase.pen] = true;
    EXPECT(purchase.cost == cost_of(purchase.pen, purchase.price));
    if (purchase.source != bidclerk_Source_absentee) continue;
    EXPECT(purchase.price <= max_price(purchase.buyer, purchase.pen));
    bought[purchase.buyer] += head_in(purchase.pen);
    owed[purchase.buyer] += purchase.cost;
    all_bought += head_in(purchase.pen);
  }

  EXPECT(all_bought > 0);
  for (int buyer = 0; buyer < absentees; buyer++) {
    EXPECT(bidclerk_Clerk_allowance(clerk, buyer).value == MAX_HEAD - bought[buyer]);
    bidclerk_Bill bill = bidclerk_Clerk_bill(clerk, buyer);
    EXPECT(bill.owed == owed[buyer] && (!credit_limit.is_some || bill.owed <= credit_limit.value));
    bidclerk_drop_Bill(&bill);
  }
  bidclerk_drop_PurchaseList(&purchases);
  free(owed);
  free(bought);
  free(is_sold);
}

int main(int argc, char **argv) {
  EXPECT(argc == 4 || argc == 5);
  if (argc == 5) credit_limit = (bidclerk_IntOrNone){.is_some = true, .value = atoll(argv[4])};
  int lots = atoi(argv[1]), absentees = atoi(argv[2]), pens_per_order = atoi(argv[3]);
  int pens = lots * PENS_PER_LOT;
  EXPECT(absentees > 0 && 0 < pens_per_order && pens_per_order <= pens);

  bidclerk_Clerk clerk;
  bidclerk_Clerk_new(&clerk);
  leave_orders(&clerk, absentees, pens_per_order, pens);
  for (int lot = 0; lot < lots; lot++) sell_lot(&clerk, lot);
  if (credit_limit.is_some) {
    for (int pen = 0; pen < pens; pen++) accepted(bidclerk_Clerk_correct_weight(&clerk, pen, pounds_in(pen)));
  }
  check_purchases(&clerk, absentees, pens);
  bidclerk_drop_Clerk(&clerk);

  double seconds = (double)clock() / CLOCKS_PER_SEC;
  printf("%d pens, %ld accepted reports, %.2f s, %.0f us each\n", pens, reports, seconds, seconds * 1e6 / reports);
}
