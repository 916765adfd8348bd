// Three threads in lockstep, which need 20, 50 and 20 ms a round. Prints their IDs, and runs for 30 s.
// Python's threads won't do, since they also sleep for the interpreter's lock.
#define _GNU_SOURCE
#include <pthread.h>
#include <sched.h>
#include <stdio.h>
#include <time.h>
#include <unistd.h>

enum { WORKERS = 3 };
static const double work_ms[WORKERS] = {20, 50, 20};
static pid_t ids[WORKERS];
static pthread_barrier_t started, step;

static double processor_ms(void) {
  struct timespec now;
  clock_gettime(CLOCK_THREAD_CPUTIME_ID, &now);
  return now.tv_sec * 1e3 + now.tv_nsec / 1e6;
}

static void *work(void *argument) {
  long worker = (long)argument;
  ids[worker] = gettid();
  pthread_barrier_wait(&started);
  for (;;) {
    double end = processor_ms() + work_ms[worker];
    while (processor_ms() < end) {}
    pthread_barrier_wait(&step);
  }
}

int main(void) {
  cpu_set_t allowed, own;
  sched_getaffinity(0, sizeof allowed, &allowed);
  pthread_barrier_init(&started, NULL, WORKERS + 1);
  pthread_barrier_init(&step, NULL, WORKERS);
  for (long worker = 0, cpu = 0; worker < WORKERS && cpu < CPU_SETSIZE; cpu++) {
    if (!CPU_ISSET(cpu, &allowed)) continue;
    pthread_t thread;
    pthread_create(&thread, NULL, work, (void *)worker++);
    CPU_ZERO(&own);
    CPU_SET(cpu, &own);
    pthread_setaffinity_np(thread, sizeof own, &own);
  }

  pthread_barrier_wait(&started);
  printf("%d %d %d\n", ids[0], ids[1], ids[2]);
  fflush(stdout);
  sleep(30);
}
