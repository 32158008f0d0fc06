import test_tabs { css, open_tab }

test "the pond is drawn" with test_tabs { expect open_tab("/").is_visible(css("svg")) }
