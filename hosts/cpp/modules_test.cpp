// A program, two shared libraries and a plug-in each link their own copy of the library. The
// argument is the plug-in's path.
#include <dlfcn.h>
#include <sys/resource.h>
#include <sys/wait.h>
#include <unistd.h>

#include <string>

#include "module.hpp"

extern "C" const Module *first_library(), *second_library();

struct PlugIn {
  explicit PlugIn(const char *path) : file(dlopen(path, RTLD_NOW)) {
    CHECK(file != nullptr);
    module = reinterpret_cast<const Module *(*)()>(dlsym(file, "plug_in"))();
  }
  ~PlugIn() { CHECK(dlclose(file) == 0); }

  void *file;
  const Module *module;
};

static void each_module_studies_its_own_garden() {
  for (auto [beds, dates] : {std::pair{9, 1}, {60, 8}, {1, 9}, {4, 12}}) {
    for (const Module *module : {&this_module, first_library(), second_library()}) {
      std::vector<shade::Totals> seasons = module->study(beds, dates);
      for (int bed = 0; bed < beds; bed++) CHECK(same(seasons.at(bed), {720 * dates, 0, 0}));
    }
  }
}

static void a_plug_in_is_lent_the_director(const char *path) {
  constexpr int beds = 60;
  shade::Director director(module_settings);
  plant(director, beds, 1);
  settle(director, -1, -1);

  PlugIn plug_in(path);
  plug_in.module->reach(director, beds, 100, 200);
  for (int bed = 0; bed < beds; bed++) CHECK(same(director.totals(bed), {601, 0, 119}));
  plug_in.module->settle(director, 100, 200);
  for (int bed = 0; bed < beds; bed++) CHECK(same(director.totals(bed), {619, 101, 0}));
}

// Any module may make the Director, make each of its calls, and destroy it.
static void a_session_is_the_same_from_any_module(const char *path) {
  PlugIn plug_in(path);
  const Module *modules[] = {&this_module, first_library(), second_library(), plug_in.module};
  for (unsigned session = 0; session < 32; session++) {
    std::mt19937 random(session);
    shade::Director alone(module_settings);
    std::unique_ptr<shade::Director> lent = modules[session % 4]->make();
    for (int call = 0; call < 500; call++) {
      unsigned seed = random();
      CHECK(modules[random() % 4]->play(*lent, seed) == play(alone, seed));
    }
    modules[session / 4 % 4]->destroy(std::move(lent));
  }
}

// Returns whether the call ends its process, and says that another module made the Director.
template <class Call>
static bool is_stopped(Call call) {
  int ends[2];
  CHECK(pipe(ends) == 0);
  pid_t child = fork();
  CHECK(child >= 0);
  if (child == 0) {
    rlimit no_core{0, 0};
    CHECK(setrlimit(RLIMIT_CORE, &no_core) == 0 && dup2(ends[1], STDERR_FILENO) >= 0);
    call();
    std::_Exit(0);
  }

  close(ends[1]);
  std::string message;
  for (char letter; read(ends[0], &letter, 1) == 1;) message += letter;
  close(ends[0]);
  int status = 0;
  CHECK(waitpid(child, &status, 0) == child);
  return status != 0 && message.find("made by another module's copy of the library") != std::string::npos;
}

// The garden is empty, so there's nothing for a wrong answer to show in.
static void a_plain_handle_says_at_once_that_it_cant_be_lent(const char *path) {
  PlugIn plug_in(path);
  shade_Director handle = shade_Director_new(&module_settings).ok;
  for (int call = 0; call < plain_calls; call++) {
    CHECK(!is_stopped([&] { call_plainly(&handle, call); }));
    CHECK(is_stopped([&] { plug_in.module->call_plainly(&handle, call); }));
  }
  shade_drop_Director(&handle);
}

static void a_director_says_at_once_that_its_maker_was_unloaded(const char *path) {
  std::unique_ptr<shade::Director> director = PlugIn(path).module->make();
  CHECK(dlopen(path, RTLD_NOW | RTLD_NOLOAD) == nullptr);
  CHECK(is_stopped([&] { director->is_settled(); }));
}

int main(int count, char **arguments) {
  CHECK(count == 2);
  a_plain_handle_says_at_once_that_it_cant_be_lent(arguments[1]);
  a_session_is_the_same_from_any_module(arguments[1]);
  each_module_studies_its_own_garden();
  a_plug_in_is_lent_the_director(arguments[1]);
  a_director_says_at_once_that_its_maker_was_unloaded(arguments[1]);
}
