// Reads one report in JSON, as `report-uri` or `report-to` sends it.
import json { Node }
import ./address { Address }
import ./kinds { Kind }
import ./names { Name }
import ./violation { Skip, Violation }

data Report { page: Text, effective: Text, violated: Text, blocked: Text }

pub fn read_report(node: Node, site: Address) -> Violation {
  report = fields_of(node) else fail Skip.unreadable
  if violation.web_address(report.page, site)?.origin() != site.origin() { fail Skip.other_site }

  // Older browsers put the violated directive's entries after its name.
  directive = if report.effective.is_blank() { report.violated } else { report.effective }
  name = names.read_name(directive.trim().cut(' ').0)
  if name == :frame_ancestors { fail Skip.ancestor }
  kind = kind_of(name, report.blocked) else fail Skip.unclear_kind
  if kind.has_address {
    violation.at_address(kind, report.blocked, site)
  } else {
    Violation { kind }
  }
}

fn fields_of(node: Node) -> Report? {
  if node.get("csp-report") is some(body) {
    return Report {
      page: text_at(body, "document-uri"),
      effective: text_at(body, "effective-directive"),
      violated: text_at(body, "violated-directive"),
      blocked: text_at(body, "blocked-uri"),
    }
  }

  if text_at(node, "type") != "csp-violation" { return none }
  body = try node.get("body")
  Report {
    page: body.at("documentURL").as_text() else text_at(node, "url"),
    effective: text_at(body, "effectiveDirective"),
    violated: text_at(body, "violatedDirective"),
    blocked: text_at(body, "blockedURL"),
  }
}

fn text_at(node: Node, name: Str) -> Text { node.at(name).as_text() else "" }

table kind_of(name: Name, blocked: Str) -> Kind? {
  :script_src or :script_src_elem | "inline"                          => :inline_script
  :script_src_attr                | "inline"                          => :event_handler
  :style_src or :style_src_elem   | "inline"                          => :inline_style
  :style_src_attr                 | "inline"                          => :style_attribute
  :script_src or :script_src_elem | "eval"                            => :eval
  _                               | "inline" or "eval" or "wasm-eval" => none
  :script_src or :script_src_elem | _                                 => :script
  :style_src or :style_src_elem   | _                                 => :style
  :img_src                        | _                                 => :image
  :frame_src                      | _                                 => :frame
  :connect_src                    | _                                 => :connection
  :font_src                       | _                                 => :font
  :media_src                      | _                                 => :media
  :worker_src                     | _                                 => :worker
  :manifest_src                   | _                                 => :manifest
  :object_src                     | _                                 => :object
  :form_action                    | _                                 => :form
  :base_uri                       | _                                 => :base
  _                               | _                                 => none
}
