// A shared module for modules_test.cpp. The build gives it a NAME.
#include "module.hpp"

extern "C" [[gnu::visibility("default")]] const Module *NAME() { return &this_module; }
